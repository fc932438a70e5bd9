# App Branding Intake

A form for the clients of a Polish agency, which sells one ordering app under many brands. A client
enters a name, features, languages, colors and wording, and sees them at once on six miniature
screens. The page measures each label, checks contrast wherever two colors meet, and asks for all of
Polish's plural forms: 1 pieróg, 2 pierogi, 5 pierogów, 1,5 pieroga.

    stet run --watch    # serves it at http://127.0.0.1:8080
    stet test           # some tests need Chromium, Liberation Sans 1 and DejaVu Sans
    stet test --scripts # also checks the screens' pixels, which needs Python 3
    stet prove
    stet release        # writes the site to site/dist

It has no server. It's written in Stet, whose pages are experimental, and has been tried only in
Chromium.

## Using it

It opens on an example client with six problems. **Draft** has a blank form and a second example.

1. Fill in **App**, **Colors** and **Wording**. Pressing a part of a screen opens its field.
2. Try other languages and counts with the controls above the screens.
3. Each problem has a numbered pin on the screens that it spoils, which leads to its field. A pin
   keeps off words and icons wherever there's room beside what it marks, and words matter more. The
   problem's card has a close-up, and repairs that take one press. Undo goes back 200 steps.
4. **Finish** gives a handoff to print, and `branding.json` for the agency. The handoff's screens
   stand in even rows, so three or five stand one to a row on a phone. They're printed in every
   chosen language.

The draft is kept in the browser, but Undo is forgotten on a reload, or when another tab changes the
draft. So **Draft** can bring back the last ten drafts that were replaced. It also saves the draft
as a file, for someone else to open. A field takes 200 characters, and a file with much more in one
is refused.

A draft that's brought back leaves that list, and returns to it once, as it was last left. Only a
blank form, an example or a file can push out the oldest, and a file that's just like one in the
list brings that one back. Undo and Redo put the list back along with the draft. If storage is full,
the page says that it couldn't save, and tries again at each change. A reload before that succeeds
can lose work.

If the stored draft can't be read, the page opens on the example, and a notice says so until it's
dismissed or the draft is changed. What was stored stays as it is until that change, which moves it
to the storage key "intake.unread". If the earlier drafts can't be read, **Draft** says so.

## Typing a color

Unless the client is typing in it, a color's field shows the color that's checked and handed over.
Passing through it without typing never changes the draft.

A code of six digits is taken at once. A short one such as "#EE6" waits for Enter, or for the cursor
to leave the field. Going to another tab or window leaves what's typed as it is, to be finished
later. If another tab changes that color meanwhile, a code that was already taken gives way to it.

Three digits from 0 to 9 with no "#" are refused, since "186" is more likely a Pantone number.
"#186" and "fff" are colors.

## Keeping a brand's own colors

**Inks.** Brand and Accent are fills, and each has an ink. Brand ink draws the prices, the open tab
and the icons on cards. Accent ink draws Accent's words and icons, the route and the progress bar. An
ink follows its fill until it's given a color, and the two are then one color, under the fill's name.
With its own color, it's checked, pinned and repaired like any other. Pressing what it draws opens its
field, though a message still opens its wording, whatever its color.

**Outlines.** A fill's Outline switch draws a 2 px line of its ink round each of its shapes, and under
a header. The line lies outside the shape, so words keep their room. The ink then meets Background
and Cards there, and the fill doesn't. An ink needn't stand out from its own fill.

**A repair that keeps the color** comes first when Brand or Accent is too faint on Background or
Cards. It keeps the fill and the words on it, and switches the outline on. The ink takes the fill's
nearest shade that passes wherever the ink is then drawn, unless the client's own ink passes there.
It's left out only if there's no such shade, or it would change a locked ink.

**Plain black or white** comes first when Button text is too faint on Brand, Badge text on Accent, or
Stamps on Stamp card. It makes those words #000000 or #FFFFFF, whichever has the higher ratio against
their fill, and black on a tie. The fill, its ink and its outline stay as they are. It's left out if
the words are locked, or if neither passes, which happens only at 7:1, on a mid-tone such as #EE6C4D.

**The order of a color problem's repairs** is the one that keeps the color, or else plain black or
white, and then the other suggestions, with the smaller change first. One of those that's the very
same change as plain black or white is shown just once, in first place.

**Locks.** Any color can be locked, except an ink that follows, so setting an ink to follow again
also unlocks it. A locked color can be edited and is checked, but no repair changes it or a lock. A
repair may still outline a locked fill, and give its ink a color. If locks leave a problem with no
repair, its card says so and links to those in the way. Unlocking them brings one.

**In branding.json,** "colors" and "contrast" have "brand_ink" or "accent_ink" just when it has its
own color and an enabled feature draws it. "outlined" and "locked" name the colors in "colors" that
are so, in that order. Drafts keep inks, outlines and locks, and older drafts open with none.

## The rules, and what's proved

The proofs are in site/src/rules, and are about calls that return. Every rule below relies on some
of these, which are only tested:

- the ratio of two colors, and which colors meet on the screens
- a color's shades, which are some 250 steps of its hue from black to white
- how wide a label is, and which characters are letters or can't be seen
- that a placeholder which is spelled right is recognized
- that a line's wording is what the client typed, or else the standard
- that the standard wording is complete and fits, which is tested for every line
- all that the page shows, including its pins and the order of the repairs on a card

### Finishing

**Problems in disabled features never block finishing.** It's proved that a handoff is made exactly
when there's a name that fits, and the enabled features' colors and wording pass. So switching off
each feature that shows a problem lets a client finish, whatever is then done to its wording or its
own colors (handoff.stet, problems.stet). Ordering can't be switched off, so any problem that shows
there has to be mended.

**The list of problems is exact.** It's proved that each problem in it is real, is described truly,
and is in an enabled feature and a chosen language. It's also proved that no bad name, failing pair
of colors, or faulty or too wide line is left out, though a line shows one problem at a time
(problems.stet). That none is listed twice is only tested.

**A name needs a visible letter or digit,** in any alphabet. So "---", "🥟🥟" or the apostrophe "ʼ" is
a missing name, however long it is. It's proved that the name in a handoff, and every suggested name,
has one and fits (handoff.stet, repairs.stet). Wording needs no letter, so "+" will do for a button.

**A flag, an emoji with a skin tone, and emoji that are joined into one each count as one emoji,** and
a label that's cut short never splits one. A device that lacks such an emoji may draw it wider, as
its parts. This is only tested, with every flag, every skin tone and every emoji joined to itself.

**Unicode's direction controls are left out** of names and wording, wherever they're checked, drawn,
suggested or handed over. They are U+061C, U+200E, U+200F, U+202A to U+202E, and U+2066 to U+2069.
A name's or a wording's own field doesn't show them either. This is only tested.

**Every message of an enabled feature is complete.** It's proved that a handoff has every plural form
of those messages in each chosen language, and no other wording. Each form has its required
placeholders once, and no other braces (handoff.stet, template.stet). It's only tested that wording
with nothing visible counts as blank, and that a pasted line break or control character becomes a
space.

**Plural forms follow Unicode's rules (CLDR).** It's proved that a client is asked for just the forms
that some count takes, that the screens pick the right one, and that a handoff has wording for a
count of any size (language.stet, preview.stet, handoff.stet). The rules themselves were copied by
hand, and are tested for the counts up to 99.

**"zł" or "PLN" never comes straight after {total},** which has its own currency. That goes for the
whole word, in any language or letter case, with or without spaces between. It's proved of every
handoff and suggested wording, for ordinary and no-break spaces, and for a word that ends the wording
or comes before a plain space or ASCII mark (template.stet). The rest is only tested:

- Rarer spaces, and marks such as "…" after the word, are caught too.
- The first repair takes out just that word, unless what's left has to be shortened too. One that
  puts {total} in place of a written amount also takes a "zł" or "PLN" that follows it.
- Other names for money, such as "złotych" or "€", are let through, and so is a currency before
  {total}.

**branding.json has just what the enabled features use.** It's proved that the right colors, pairs,
outlines and locks are chosen for it, with no ink that follows, and that each line is filed under its
own language, message and form (handoff.stet, handoff_file.stet). Their order, and writing them into
the file, are only tested.

### Repairs

**A repair mends its problem, and brings no other.** That's proved for every repair that's offered,
and so is that it's for the very name, pair or line that has the problem (repairs.stet).

**A suggested color or outline passes the chosen limit everywhere it's then used** in an enabled
feature. That's proved (color_repair.stet, repairs.stet). It may spoil a pair in a disabled feature.

**No repair changes a locked color, or a lock.** That's proved (repairs.stet).

**A color problem has a repair, unless locks are in the way.** It's proved that there's one if nothing
is locked, if an outline would do without changing a locked ink, or if one of the two colors is
unlocked and has a shade that passes everywhere. Otherwise the page may miss a repair that exists,
and names some colors to unlock. It's proved that those are locked, and that unlocking them all
brings a repair (locks.stet). It may name more than have to be unlocked.

**The repair that keeps a fill comes first** when Brand or Accent is too faint on Background or Cards,
and an ink can pass. It's proved that this repair outlines the fill, changes no color but the ink,
and keeps an ink of the client's that passes (outline_repair.stet, locks.stet). Which cards get it,
that it's first on them, and that a new ink is the fill's nearest shade, are only tested.

**Plain black or white comes first** for the words on a fill, if they're unlocked and it passes. It's
proved that the search finds it, picks the one with the higher ratio, and changes no other color, ink
or outline (color_repair.stet, locks.stet). It's only tested that the card shows it first, with no
repair twice, and that those words meet nothing but their fill.

**The other suggestions stay close to the client's color.** They change one color if that's enough.
If it isn't, Brand takes its nearest shade that passes against Background and Cards, and only Button
text changes to suit it. Accent does the same with Badge text, and Stamp card, which meets only
Background, with Stamps. Failing that, or to get round a lock, a suggestion moves several colors. All
of this is only tested, at each limit and in both themes.

**Bad wording, or a name that's too long, always has a repair.** That's proved, and so is that
suggested wording has exactly its placeholders, and fits (repairs.stet). For names, the proof
supposes that any one letter or digit would do as a name, which is tested for all of Unicode.

**A shortening never drops a word that comes after {count},** since the page can't tell which of them
is the thing that's counted. That's proved of the wording once its placeholders and currency are
right (repairs.stet). The rest is only tested:

- Putting those right keeps the thing that's counted, as in "15min", though a lone word in braces may
  be taken for a misspelled placeholder.
- A shortening keeps the first word, unless it's one such as "Twoje". If none fits, only the standard
  wording is offered.
- Wording with nothing where the count belongs is never shortened.

**Every rewording but the standard is a guess,** and is marked as one to be checked. Nothing checks
its grammar or its sense, so "Masz jedną gwiazdkę" is offered as "Masz jedną {count} gwiazdkę", and
has no problems once it's taken. If it has placeholders, its button also shows how it will read,
with the sample values and a count that takes its form: "Masz jedną 1 gwiazdkę".

**Every shorter name is a guess too,** and is marked as one. The page can't know which words matter,
so "Pierogarnia Staropolska – Kraków" is offered "Kraków" and "Pierogarnia". It's proved that a
shorter name never begins or ends with a word that has no letter or digit (repairs.stet). Splitting
a name into words, at any kind of space, is only tested.

### Drafts

**Bringing back a draft never loses one.** It's proved that the draft leaves the list, that every
other stays, and that the one it replaces comes first, unless that's a blank form or an untouched
example (earlier_drafts.stet). Telling those apart is only tested, and so are Undo, Redo and saving.

## How the rest is tested

- **The ratio** is compared with WCAG 2's formula, for every level of red, green, blue and gray
  against every gray, for generated colors, and for some within a hair of a limit.
- **Which colors meet** is compared with Chromium's pixels by site/test/drawn_colors.py, with no extra
  feature, each one and all of them, and with and without inks and outlines. Two colors have to touch
  at just the places that the page checks, and no other color may be drawn. It hides the photos, and
  uses the standard Polish wording, except that tall letters fill an outlined badge and two buttons.
- **Widths** are compared with some worked out by hand, and with what Chromium draws for every letter
  of the app's languages, Romanian, Vietnamese and Greek. Each line is also brought to its limit, and
  has to be a problem exactly when some count cuts it short. An accent that's stored apart from its
  letter takes no room, so Vietnamese that's pasted in that rare form can be drawn 5% wider.
- **Which characters count** is tried with every accent, space, mark and symbol that Unicode lists,
  and with letters and digits of ten scripts.
- **A line's wording** is typed differently into every line, and read back from branding.json.
- **A color's field** is compared with the stored draft in random sessions in Chromium, with the
  browser's own undo. A visit to another tab is played by the events that Chromium sends for one.
- **All that the page shows and does** is only tested, by page tests that read it back.

## Where the brief was silent

The owner has confirmed these.

- **Writing one form makes the whole message yours,** in that language, so its other forms are then
  missing. Otherwise an app could say "1 gwiazdka" and then "2 pieczątki".
- **Polish and Ukrainian always need the form for fractions,** even for things that come whole, as
  in Unicode's CLDR.
- **A missing Polish form is guessed** from another, for some thirty common nouns. A guess is marked
  as one, since nothing checks grammar. The standard wording hasn't been read by a translator.
- **One contrast limit covers text, icons and filled shapes,** which is stricter than WCAG. Cards may
  be like the background, and photos aren't checked.
- **A disabled feature doesn't count as a use of a color.** Switching it on may bring new problems,
  and its switch says how many. Its wording and its own colors stay out of the handoff.
- **A label has one line.** It's measured in Arial's widths, with counts up to 99 and fixed sample
  values such as "Małgorzata" and "104,50 zł", so a longer name could still be cut. A device with
  other fonts draws the screens a little differently, but finds the same problems.
- **The table of widths** has the Latin letters of most European languages, including Romanian, and
  Vietnamese, modern Greek and the Cyrillic of Slavic languages. It also has common punctuation, the
  apostrophe "ʼ", and thin and narrow no-break spaces. Other scripts, emoji and any other character
  that takes room count as 1.3 em.
- **A missing app name** is the one problem that has advice but no repair to press.
- **Only "zł" and "PLN" straight after {total} are checked.** Names for money have no end, "złoty"
  also means golden, and the screen shows how the wording reads.
- **The app's counts stop at 99,** and a fraction is below 10 with one decimal place.
- **A guess may swap placeholders,** since it's marked and shows how it will read.
- **Ten earlier drafts are enough.**

## The code

- site/src/rules: mockups.stet lays out the screens, which the page draws and screens.stet reads to
  find where colors meet and words must fit. problems.stet, repairs.stet and handoff.stet build on
  that. scripts/font_widths.py made the table of widths from Arial's twin, Liberation Sans 1. That
  lacks "ʼ" and most Vietnamese letters, so theirs are from DejaVu Sans, as Chromium then draws them.
- site/src: the state, in draft.stet, draft_files.stet, viewing.stet and finishing.stet.
- site/src/views: the views, each with its styles.
- site/test: the script that checks the screens' pixels.

It uses Stet's look, icons, tabs, menus, toasts, tooltips, shortcuts, uploads, undo, data_table and
code_view. These parts were left:
- extra/panes, since the three columns fold into two and then one on narrower windows.
- extra/zoomable, since a press on a screen opens a field, and each problem has its own close-up.
- extra/themed, since it works out a readable palette, and the screens must show a client's colors
  exactly as they are.
- widgets/dialog, since a draft that's replaced can be brought back, so there's no need to ask.
