# App Branding Intake

This page is a form for the clients of a Polish agency, which sells one ordering app under many
brands. A client enters a name, features, languages, colors and wording, and sees them at once on
six miniature screens. The page measures each label, checks contrast wherever two colors meet, and
asks for all of Polish's plural forms: 1 pieróg, 2 pierogi, 5 pierogów, 1,5 pieroga. It offers
repairs, and ends with a handoff for the agency.

It has no server. It's written in Stet, whose pages are experimental, and has been tried only in
Chromium.

## Try it

Run `stet run --watch`, and open http://127.0.0.1:8080. A first visit shows an example client,
Pierogarnia Zosi, with six problems. Press the first repair on the first problem's card, five times:

1. "Keep Brand #EE6C4D and outline it" mends the two problems with a faint orange.
2. "Make Button text #000000" makes the words on that orange readable.
3. "Use “{count} pierogów”" fills in a missing plural form.
4. "Use “Dodaj”" shortens a label that didn't fit its button.
5. "Use “Będziemy o {time}”" corrects a placeholder.

The list now says "No problems". Press **Finish**, and then **Download branding.json**. The file has
these lines, among others:

```
  "app_name": "Pierogarnia Zosi",
  …
  "colors": {
    "brand": "#EE6C4D",
    "on_brand": "#000000",
    "brand_ink": "#B65139",
  …
      "dish_count": {
        "one": "{count} pieróg",
        "few": "{count} pierogi",
        "many": "{count} pierogów",
        "other": "{count} pieroga"
      },
```

For a real client, choose a blank form under **Draft**, which also has a second example, and fill in
**App**, **Colors** and **Wording**. The controls above the screens try other languages and counts.

## The rules

### Problems and screens

- Only enabled features and chosen languages are checked, and a line of wording shows one problem at
  a time. A disabled feature's switch says how many problems it would bring. Ordering is always on.
- Each problem has a card with a close-up and repairs, and a numbered pin on each screen that it
  spoils. A pin leads to its field. It keeps off words and icons wherever there's room beside what
  it marks, and words matter more.
- Pressing a part of a screen opens its field. A message opens its wording, whatever its color.

### Names and wording

- A field takes 200 characters.
- A name needs a visible letter or digit, in any alphabet, so "---", "🥟🥟" or the apostrophe "ʼ" is a
  missing name, however long it is. Wording needs no letter, so "+" will do for a button, but it's
  blank if none of it can be seen.
- A pasted line break or control character becomes a space. Unicode's direction controls (U+061C,
  U+200E, U+200F, U+202A to U+202E and U+2066 to U+2069) are left out everywhere, even in the field.
- A message has the standard wording until one of its forms is written in that language. The others
  are then missing, or an app could say "1 gwiazdka" and then "2 pieczątki".
- Plural forms follow Unicode's rules (CLDR), so Polish and Ukrainian always need the form for
  fractions, even for things that come whole.
- Each form has its required placeholders once, and no other braces.
- {total} has its own currency, so the whole word "zł" or "PLN" can't come straight after it, in any
  language or letter case, with or without spaces between. Nothing else is refused, such as
  "złotych", "zl", "€" or a currency before {total}.

### What fits

- A label has one line, and is measured in Arial's widths. A device with other fonts draws the
  screens a little differently, but finds the same problems.
- The app's counts stop at 99, and a fraction is below 10 with one decimal place. Other placeholders
  are measured with fixed samples such as "Małgorzata" and "104,50 zł", so a longer one may be cut.
- The table of widths has the Latin letters of most European languages, including Romanian, and
  Vietnamese, modern Greek and the Cyrillic of Slavic languages. It also has common punctuation,
  "ʼ", and thin and narrow no-break spaces. An emoji, or any other character that takes room, counts
  as 1.3 em. An accent that's stored apart from its letter takes no room.
- A flag, an emoji with a skin tone, and any emoji joined by U+200D each count as one emoji, and a
  label that's cut short never splits one.

### Colors

- One contrast limit, of 3:1, 4.5:1 or 7:1, covers text, icons and filled shapes, which is stricter
  than WCAG. Cards may be like Background, an ink may be like its fill, and photos aren't checked.
- Brand and Accent are **fills**, and each has an **ink**. Brand ink draws the prices, the open tab
  and the icons on cards. Accent ink draws Accent's words and icons, the route and the progress bar.
  An ink follows its fill, as one color under the fill's name, until it's given a color. It's then
  checked, pinned and repaired like any other.
- A fill's **outline** is a 2 px line of its ink round each of its shapes, and under a header. It
  lies outside the shape, so words keep their room. The ink then meets Background and Cards there,
  and the fill doesn't.
- Any color can have a **lock**, except an ink that follows, so setting an ink to follow unlocks it.
  A locked color can be edited, and is still checked.

### Typing a color

- Unless the client is typing in it, a field shows the color that's checked and handed over. Passing
  through it changes nothing.
- A code of six digits is taken at once. A short one such as "#EE6" waits for Enter, or for the
  cursor to leave the field. Text that isn't a solid color is then refused, and the color is as it
  was before the typing.
- Three digits from 0 to 9 with no "#" are refused, since "186" is more likely a Pantone number.
  "#186" and "fff" are colors.
- Going to another tab or window leaves what's typed as it is. If another tab changes that color
  meanwhile, a code that was already taken gives way to it, and a half-typed one stays.

### Repairing colors

A card offers these in order. A color's shades are some 250 steps of its hue, from black to white.

1. **An outline** is offered when Brand or Accent is too faint on Background or Cards. It keeps the
   fill and the words on it. The ink takes the fill's nearest shade that passes wherever the ink is
   then drawn, unless the client's own ink passes there. It's left out only if there's no such
   shade, or it would change a locked ink.
2. **Plain black or white** is offered for Button text on Brand, Badge text on Accent, and Stamps on
   Stamp card. Only those words change, to #000000 or #FFFFFF, whichever has the higher ratio, and
   to black on a tie. It's left out if the words are locked, or if neither passes. That happens only
   at 7:1, on a mid-tone such as #EE6C4D, which then has to change.
3. **The nearest shades** follow, with the smaller change first, and without repeating black or
   white. They change one color if that's enough. If it isn't, Brand, Accent or Stamp card takes its
   nearest shade that passes on what it lies on, and only its words change to suit it. Failing that,
   or to get round a lock, a repair moves several colors.

No repair changes a locked color or a lock, though one may outline a locked fill and give its ink a
color. If locks leave a problem with no repair, its card says so, and links to those in the way.

### Repairing names and wording

- A missing name has advice, but no repair to press.
- Every shorter name, and every rewording but the standard, is marked as a guess. One with
  placeholders shows how it will read, with the samples and a count that takes its form. A guess may
  swap one placeholder for another.
- A shorter name never begins or ends with a word that has no letter or digit. Any kind of space
  parts its words.
- A missing Polish form is guessed from another, for some thirty common nouns.
- The first repair for a doubled currency takes out just that word, unless what's left has to be
  shortened too. One that puts {total} in place of an amount also takes a "zł" or "PLN" after it.
- Putting placeholders right keeps the thing that's counted, as in "15min", though a lone word in
  braces may be taken for a misspelled placeholder.
- A shortening keeps every word after {count}, and the first word unless it's one such as "Twoje".
  Wording with nothing where the count belongs is never shortened. If no rewording fits, only the
  standard is offered.

### Drafts and Undo

- The draft is kept in the browser, with its inks, outlines and locks. One from before those existed
  opens with none.
- Undo goes back 200 steps. It's forgotten on a reload, or when another tab changes the draft.
- **Draft** lists the last ten drafts that were replaced, apart from blank forms and untouched
  examples. One that's brought back leaves the list, and returns to it once, as it was last left.
  Only a blank form, an example or a file can push out the oldest.
- Undo and Redo put the list back along with the draft. So undoing far enough takes later drafts off
  it, until Redo.
- **Draft** also saves the draft as branding-draft.json, for someone else to open. A file that's
  just like a listed draft brings that one back. A file is refused if it has over 1,000,000 bytes,
  or much more in a field than the form takes.
- If storage is full, the page says that it couldn't save, and tries again at each change.
- If the stored draft can't be read, the page opens on the example, and a notice says so until it's
  dismissed or the draft is changed. What was stored stays until that change, which moves it to the
  storage key "intake.unread". If the earlier drafts can't be read, **Draft** says so.

### The handoff

- **Finish** gives a sheet to print, and branding.json. Both have just the wording and colors that
  the enabled features use.
- The sheet's screens stand in even rows, so three or five stand one to a row on a phone. They're
  printed in every chosen language.
- In the file, "colors" and "contrast" have "brand_ink" or "accent_ink" just when it has its own
  color and an enabled feature draws it. "outlined" and "locked" name those in "colors" that are so,
  in the same order.

## Limits

- Ctrl+Z in a text field undoes only typing. So use the Undo button straight after starting a blank
  form, which puts the cursor in App name. A refused color may leave a step of Undo that does
  nothing.
- "Passes everywhere it's used" on an outline's repair says nothing of the words on that fill. They
  may still have a problem of their own.
- With locks, the page may miss a repair that exists, and may name more locks than have to go.
- Nothing checks the grammar or the sense of a guess, and no translator has read the standard
  wording. "Masz jedną gwiazdkę" is offered "Masz jedną {count} gwiazdkę", "Do koszyka" is offered
  "Do", and "Zniżka -10 zł" is offered "Zniżka -10 {total}". A shortening can drop a counted word
  that comes before {count}, and a shorter name can lose the words that matter.
- A name in a script that the table of widths lacks, such as Arabic or Georgian, may be refused with
  room to spare. Vietnamese whose accents are stored apart can be drawn 5% wider than it's measured,
  and a device that lacks a joined emoji may draw it wider, as its parts.
- While storage is too full to save, a reload can lose work, even a draft that was just replaced.
- Copies of one draft that an older version of the page stored stay listed until they're pushed out.
- In a short window, showing a problem on its screen can leave the place out of sight.

## What's proved

These hold for every draft, in any call that returns. The files are in site/src/rules.

- **Problems in disabled features never block finishing.** Switching off each feature that shows a
  problem lets a client finish, whatever is then done to its wording or its own colors
  (problems.stet).
- **The list of problems is exact.** Each is real and of the kind that's listed, none is left out,
  and a handoff is made exactly when there are none (problems.stet, handoff.stet).
- **A handoff is complete.** Its name fits, and has a letter or digit. It has every form of every
  enabled message in each chosen language, with exactly its placeholders. Just the right colors,
  pairs, outlines and locks are chosen for the file, and each line is filed in its own place
  (handoff.stet, handoff_file.stet).
- **Plural forms are right.** A client is asked for just the forms that some count takes, the
  screens pick the right one, and a handoff has wording for any count (language.stet, preview.stet).
- **No handoff or suggestion doubles the currency,** where the spaces are ordinary or no-break ones,
  and the word comes last or before a plain space or ASCII mark (currency.stet).
- **Every repair mends its own problem, brings no other, and keeps the locks** (repairs.stet).
- **A suggested color or outline passes everywhere it's then used** in an enabled feature. It may
  spoil a pair in a disabled one (repairs.stet).
- **A color problem has a repair** if nothing is locked, if an outline would do without changing a
  locked ink, or if one of its two colors is unlocked and has a shade that passes everywhere. If it
  has none, the colors that it names are locked, and unlocking them all brings one (locks.stet).
- **The search finds an outline, or black or white, first** where one passes and the locks allow it.
  An outline changes no color but the ink, and keeps an ink that passes. Black or white has the
  higher ratio, and changes only the words (color_repair.stet, locks.stet).
- **Bad wording, or a long name, always has a repair** that fits. A shortening keeps all that
  follows {count}, once placeholders and currency are right, and a shorter name has a letter or
  digit in its first and last words (repairs.stet).
- **Bringing back a draft loses no other.** The one that it replaces comes first in the list, if
  it's a client's own work (earlier_drafts.stet).

## What's only tested

Every other rule is only tested. That includes all that the page shows and does, such as pins,
typing a color, Undo, saving, and the order of the repairs on a card. It also includes that a shade
is the nearest, that no problem is listed twice, and the order and writing of branding.json.

The proofs rely on these, which are only tested too:

- The ratio of two colors is compared with WCAG 2's formula.
- Which colors meet is compared with Chromium's pixels, with the photos hidden.
- A color's shades, and which pairs get an outline or black or white, are tried at each limit.
- Widths are compared with what Chromium draws for each letter of seven languages.
- Which characters are letters or can't be seen is tried with every accent, space, mark and symbol.
  Every letter and digit is tried as a name by itself.
- CLDR's rules were copied by hand, and are tried for the counts up to 99.
- Every line of the standard wording is checked to be complete, and to fit.
- Other tests cover telling a line's wording from what was typed, recognizing a placeholder,
  splitting a name into words, and telling a client's own work from a blank form or an example.

## Working on it

    stet test           # some tests need Chromium, Liberation Sans 1 and DejaVu Sans
    stet test --scripts # also checks the screens' pixels, which needs Python 3
    stet prove
    stet release        # writes the site to site/dist

- site/src/rules has the rules. mockups.stet lays out the screens, which the page draws and
  screens.stet reads to find where colors meet and words must fit. problems.stet, repairs.stet and
  handoff.stet build on that. Each kind of color repair has a file in color_repair/.
- site/src has the state, in draft.stet, replacing.stet, draft_files.stet, viewing.stet and
  finishing.stet.
- site/src/views has the views, each with its styles.
- site/test has the script that checks the screens' pixels.
- scripts/font_widths.py made the table of widths from Arial's twin, Liberation Sans 1, and from
  DejaVu Sans for the letters that it lacks.

The page uses Stet's look, icons, tabs, menus, toasts, tooltips, shortcuts, uploads, undo,
data_table and code_view. It leaves these parts:

- extra/panes, since the three columns fold into two and then one on narrower windows.
- extra/zoomable, since a press on a screen opens a field, and each problem has its own close-up.
- extra/themed, since it works out a readable palette, and the screens must show a client's colors
  exactly as they are.
- widgets/dialog, since a draft that's replaced can be brought back, so there's no need to ask.
