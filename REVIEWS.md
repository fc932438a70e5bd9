# Reviews

## 2027-01-09, at da28b98

One bug was found. Unless it says otherwise, each case begins on a blank form named "Bar Miś", in
Polish, at 4.5:1, and was seen in the built page in Chromium.

### Bug: a name or a label that fits is refused if it has a flag, a skin tone or a joined emoji

**Input.** Type the app name "Pierogarnia Zosi 🇵🇱".

**The right answer** is no problem, at 170 of 184 px, just as for "Pierogarnia Zosi 🥟". README.md
says that emoji count as 1.3 em, and Chromium draws both names 168.5 px wide.

**What the page did.** It said "The name doesn’t fit" and "needs 193 px, and has 184", drew
"Pierogarnia Zosi…" in the header, and refused to finish. Both repairs drop the flag. Likewise:

| Field      | Text                | The page says | It says, with a plain emoji |
|------------|---------------------|---------------|-----------------------------|
| App name   | Pierogarnia Zosi 👩‍🍳 | 193 of 184 px | 170 of 184 px               |
| Add button | Dodaj 👍🏼            | 63 of 50 px   | 48 of 50 px                 |

"Bar Rodzinny 👨‍👩‍👧‍👦" is drawn 143 px wide, and is said to need 215.

### For the owner to decide

These are gaps that README.md names, or behavior that could be meant. The likeliest to hurt is first.

1. **With locks, a card can say to unlock colors that needn't be.** Make Button text #4A2C1D, and
   lock it and Text. The card has no repair, and says "To get one, unlock: Button text, Text". Yet
   Brand #FFC72C with its outline repair leaves no problems, with both still locked. At 7:1, with
   Brand #00C2E8 and Background #4A2C1D locked, "Text is too faint on Background" says to unlock both,
   though black Cards with white Text, Quiet text and Accent, and black Badge text, mend it. Of 575
   generated cards that had no repair and an unlocked color, a search of grays mended 30. The card
   also doesn't say whether to unlock all of the colors that it names, or any one.
2. **A shortening can leave just a preposition.** The Add button "Do koszyka" is first offered "Do",
   which means "To". It's marked as a guess.
3. **A "Keep" button can seem to promise too much.** With Brand #EE6C4D and Brand ink #000000, it
   reads "Keep Brand #EE6C4D and outline it. Passes 4.5:1 everywhere it’s used." That's true of the
   outline, but Brand is the only color named, and it's still at 3.04:1 with Button text.
4. **At 7:1, the last ticket's complaint remains.** Keep Brand #EE6C4D and outline it, and the next
   card's only repair is "Make Brand #92402C". No color of words can pass there, but the card doesn't
   say so.
5. **A Pantone number can be taken for a color.** "186" in a color's field, which is a red in a brand
   book, becomes the green #118866 with no warning. "485C" and "2935" are refused.
6. **Bringing back the oldest of ten drafts, and then Undo, forgets it** at the next reload. And if
   storage is full, a blank form still replaces the draft, which then can't be brought back after a
   reload. The page does say that changes couldn't be saved.
7. **Other doubled currencies have no problem,** as the owner has confirmed: "Zapłać {total} złotych",
   "Zapłać {total} zl", "Zapłać {total},- zł" and "Zapłać zł {total}".
8. **Vietnamese with its accents stored apart can pass and not fit.** In that form, "Phở Bờ Hồ Phố Cổ
   Ơi" is measured as 184 of 184 px, and drawn 193 px wide.
9. **A refused color leaves an empty step of Undo.** Type "#1234567" key by key, and leave the field.
   The next Undo changes nothing.

### What else was tried, and was right

- The repairs that the last ticket's cases list, and the example's pins against its drawn words and
  icons at eleven window widths from 320 to 1920 px.
- 150 random drafts, with 661 repairs pressed at random. Each left fewer problems and kept the locked
  colors. The 137 that could then finish had their branding.json checked by separate code, for ratios,
  languages, forms and placeholders.
- 20,000 odd names and wordings, through a test that wasn't committed. None panicked, and each of
  their 54,459 repairs mended its problem and brought no other.
- A double click on a repair, Undo by keyboard, two tabs, blocked storage, and twenty ways to write a
  color. Draft files that were opened twice, cut short, empty or edited, or had a byte order mark.
- The handoff printed on A4, with every feature and language, and from dark mode.
- The largest draft, with 209 problems. It opens in half a second, and a key takes under 0.2 s.

### What's called proved

Four slips were planted together in a scratch copy, and all 128 claims were still proved. README.md
now says that these are only tested:
- A card lists its color repairs in reverse, so the outline, or plain black or white, comes last.
- A color has no shades but itself.
- A fill that's too faint on Cards is never offered an outline.
- {time} is never recognized as a placeholder, so good wording is refused.
