# Reviews

## 2027-01-09, at da28b98

One bug was found. Unless it says otherwise, each case begins on a blank form named "Bar Miś", in
Polish, at 4.5:1, and was seen in the built page in Chromium.

### Bug: a name or a label that fits is refused if it has a flag, a skin tone or a joined emoji

**Input.** Type the app name "Pierogarnia Zosi 🇵🇱".

**The right answer** is no problem, at 170 of 184 px, just as for "Pierogarnia Zosi 🥟". README.md
says that emoji count as 1.3 em, and Chromium draws both names 168.5 px wide.

**What the page did.** It said "The name doesn’t fit" and "needs 193 px, and has 184", drew
"Pierogarnia Zosi…" in the header, and refused to finish. Both repairs drop the flag. Likewise:

| Field      | Text                | The page says | It says, with a plain emoji |
|------------|---------------------|---------------|-----------------------------|
| App name   | Pierogarnia Zosi 👩‍🍳 | 193 of 184 px | 170 of 184 px               |
| Add button | Dodaj 👍🏼            | 63 of 50 px   | 48 of 50 px                 |

"Bar Rodzinny 👨‍👩‍👧‍👦" is drawn 143 px wide, and is said to need 215.

### For the owner to decide

These are gaps that README.md names, or behavior that could be meant. The likeliest to hurt is first.

1. **With locks, a card can say to unlock colors that needn't be.** Make Button text #4A2C1D, and
   lock it and Text. The card has no repair, and says "To get one, unlock: Button text, Text". Yet
   Brand #FFC72C with its outline repair leaves no problems, with both still locked. At 7:1, with
   Brand #00C2E8 and Background #4A2C1D locked, "Text is too faint on Background" says to unlock both,
   though black Cards with white Text, Quiet text and Accent, and black Badge text, mend it. Of 575
   generated cards that had no repair and an unlocked color, a search of grays mended 30. The card
   also doesn't say whether to unlock all of the colors that it names, or any one.
2. **A shortening can leave just a preposition.** The Add button "Do koszyka" is first offered "Do",
   which means "To". It's marked as a guess.
3. **A "Keep" button can seem to promise too much.** With Brand #EE6C4D and Brand ink #000000, it
   reads "Keep Brand #EE6C4D and outline it. Passes 4.5:1 everywhere it’s used." That's true of the
   outline, but Brand is the only color named, and it's still at 3.04:1 with Button text.
4. **At 7:1, the last ticket's complaint remains.** Keep Brand #EE6C4D and outline it, and the next
   card's only repair is "Make Brand #92402C". No color of words can pass there, but the card doesn't
   say so.
5. **A Pantone number can be taken for a color.** "186" in a color's field, which is a red in a brand
   book, becomes the green #118866 with no warning. "485C" and "2935" are refused.
6. **Bringing back the oldest of ten drafts, and then Undo, forgets it** at the next reload. And if
   storage is full, a blank form still replaces the draft, which then can't be brought back after a
   reload. The page does say that changes couldn't be saved.
7. **Other doubled currencies have no problem,** as the owner has confirmed: "Zapłać {total} złotych",
   "Zapłać {total} zl", "Zapłać {total},- zł" and "Zapłać zł {total}".
8. **Vietnamese with its accents stored apart can pass and not fit.** In that form, "Phở Bờ Hồ Phố Cổ
   Ơi" is measured as 184 of 184 px, and drawn 193 px wide.
9. **A refused color leaves an empty step of Undo.** Type "#1234567" key by key, and leave the field.
   The next Undo changes nothing.

### What else was tried, and was right

- The repairs that the last ticket's cases list, and the example's pins against its drawn words and
  icons at eleven window widths from 320 to 1920 px.
- 150 random drafts, with 661 repairs pressed at random. Each left fewer problems and kept the locked
  colors. The 137 that could then finish had their branding.json checked by separate code, for ratios,
  languages, forms and placeholders.
- 20,000 odd names and wordings, through a test that wasn't committed. None panicked, and each of
  their 54,459 repairs mended its problem and brought no other.
- A double click on a repair, Undo by keyboard, two tabs, blocked storage, and twenty ways to write a
  color. Draft files that were opened twice, cut short, empty or edited, or had a byte order mark.
- The handoff printed on A4, with every feature and language, and from dark mode.
- The largest draft, with 209 problems. It opens in half a second, and a key takes under 0.2 s.

### What's called proved

Four slips were planted together in a scratch copy, and all 128 claims were still proved. README.md
now says that these are only tested:
- A card lists its color repairs in reverse, so the outline, or plain black or white, comes last.
- A color has no shades but itself.
- A fill that's too faint on Cards is never offered an outline.
- {time} is never recognized as a placeholder, so good wording is refused.

## 2027-01-09, a second review, at 528c123

One more bug was found. The code hasn't changed since the review above, so all of that still stands.
Cases begin as they do there, and were seen in the built page in Chromium.

### Bug: after Ctrl+Z, a color's field shows the wrong code, and later overwrites the color with it

**Input.** In Colors, replace Brand's code with "#2d6a4f", in small letters. Click in the code of
Button text, and press Ctrl+Z, which seems to do nothing. So press the Undo button.

**The right answer** is that Brand's field reads #1F4A8A again. A field has to show the color that's
checked and handed over, and passing through it without typing must change nothing.

**What the page did.** Brand went back to #1F4A8A, but its field still read #2D6A4F. Finish then gave
a branding.json with "brand" #1F4A8A, with no warning.

The field keeps its old code through other changes too, and the next visit to it makes that code the
color. Each of these begins by typing Brand's code, and pressing Ctrl+Z in Button text, as above:

| Typed   | Then                            | The field reads | After tabbing through the field        |
|---------|---------------------------------|-----------------|----------------------------------------|
| #ffc72c | Press "Make Brand #896A13"      | #FFC72C         | Brand is #FFC72C, with three problems  |
| #2d6a4f | Pick #7A1F1F in Brand's picker  | #2D6A4F         | Brand is #2D6A4F, and nothing says so  |

It happens whether the code is typed or pasted, and also for "FFC72C" with no "#". It was seen in
Quiet text, Text and Badge text as well. It doesn't happen for "#2D6A4F", in capitals.

### For the owner to decide

These are gaps that README.md names, or behavior that could be meant. The likeliest to hurt is first.

1. **Going back and forth between two drafts pushes out a third.** Name a draft "Klient C", and then
   two blank forms "Klient A" and "Klient B". Bring back A and B in turn, changing a color each time.
   At the ninth switch, C is gone from Draft, with no warning. The ten that are kept are all versions
   of A and B, and their buttons have no date to tell them apart.
2. **Looking away in the middle of a color's code sets another color.** Type "#EE6" for Brand, look
   up the rest in another tab, come back, and type "C4D". The page says that "#EEEE66C4D" isn't a
   color, "so Brand is still #EEEE66", a yellow that the client never meant.
3. **A name in another script is refused with room to spare,** since each letter counts as 1.3 em.
   "Tbilisi ხაჭაპური" is drawn 136 px wide in 184, and is said to need 245. "Kebab مطعم دمشق" is drawn
   159 px wide, and is said to need 253. Thai tone marks, which take no room, count as 1.3 em too.
4. **A shortening can drop the thing that's counted, if it comes before the count.** That order is a
   usual way round plural forms in Polish. For Stamps collected, "Masz już na koncie gwiazdek: {count}"
   is first offered "Masz już na koncie {count}". It's marked as a guess.
5. **Some written amounts stay beside the {total} that's put in.** The Discount "Zniżka -10 zł" is
   offered "Zniżka -10 {total}". With no-break spaces, the Pay button "Zapłać 25 zł" is offered
   "Zapłać 25 zł {total}". Both are marked as guesses.
6. **Ctrl+Z doesn't bring a draft back straight after "Start a blank form",** though the notice says
   that Undo does. The page has moved the cursor into App name, where only the Undo button works.
7. **On a short window, "Show it on the screen" can leave the place out of sight.** On a phone held
   sideways, 844 by 390 px, the Pay button "Zapłać" is ringed 99 px below the window's edge.
8. **Undo goes back 200 steps,** though README.md says that any change can be undone.

### What else was tried, and was right

- Some 15,000 random presses, entries and undos, at the widths of a desktop, a tablet and a phone.
  After each, the fields, switches and locks were compared with the stored draft. Nothing panicked,
  and they differed only in the bug above.
- A tab that was frozen, or left and brought back with Back, while another changed the draft.
- A stored draft and earlier drafts that were both unreadable. Both were kept aside.
- Typing through an input method, in the middle of a field, and with half of an emoji.
- Some 80 wordings with misplaced placeholders, amounts and braces, read with their repairs.
- Each link from 13 problems to its field at six window sizes, and to its screen at the four tallest.
- The handoff with quotes, backslashes and markup in its wording, on a phone, and with a language
  undone while its table was sorted by that language.
- Enter held down on a repair, and the form in a high contrast theme.
