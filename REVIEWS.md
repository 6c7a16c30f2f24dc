# Reviews

## 2027-01-09, a second review, of commit c6b15df

Two more bugs were found. The code hasn't changed since the first review, below, so its bug and its questions are still open.

### Bug 1: "Subtract my theory" can erase the true pair's bonus

**Input.** Start reef 74, and run this as season 1. It's Overlapping's first plan, and has no warning.

| Treatment | Tanks | Verdict |
|-|-|-|
| Shade | A2 A3 B2 B3 C2 C3 | Does nothing |
| Current | A1 A3 B3 B4 C1 C4 | Helps alone |
| Snails | A3 A4 B2 B4 C1 C2 | Needs a partner |
| Plankton | A1 A2 B2 B4 C2 C4 | Harms |
| Minerals | A1 A2 B1 B3 C1 C2 | Needs a partner |
| Chill | A3 A4 B1 B3 C2 C4 | Helps alone |
| Moonlight | A2 A4 B2 B3 C1 C4 | Does nothing |

In the notebook, give those verdicts, and call the bottom shelf sunny. All eight are true. Open "In pairs", and turn on "Subtract my theory".

**The right answer.** The tile for Snails + Minerals should be about +25. The caption says that subtracting "leaves your pair in", and the panel beside it lists "Snails + Minerals +25". Taking that panel's other effects off the colors gives +25 too. The true bonus is +21, and 99 labs solve the reef with this one season.

**What it did.** The tile went from +45 to **0**. The close-up shows 26, 38, 38 and 51, and says "If their effects just added up, both would give about 51. That makes their bonus 0." So the real pair looks like two treatments that help alone. The brightest tile is Shade + Plankton, at +18. A student who has every verdict right is shown evidence against the game's main discovery.

- The tiles are the same before a pair is named. So a student who names "the clear ones first", as the caption says to, is shown Shade + Plankton as the leading pair.
- More seasons don't cure it. After Overlapping's second plan the tile is still 0, beside "Snails + Minerals +22" and "It fits. What's left over looks like natural variation." After its third, it's +8 beside +20. Reef 57 has 0 beside +24 after two.
- It isn't rare. A separate model, which gives the page's figures for the games above, ran about 980 scattered games of each length on 123 reefs. With the true theory subtracted, another tile beat the true pair's in 63% of games after one season, 24% after two and 6% after three. Taking off the effects that the panel lists would make those 31%, 7% and 1%.
- teamwork.tests expects a mild case of it: +17 for a true 22, on a reef with no luck.

### Bug 2: in high contrast, the wrong tanks are outlined

**Input.** Turn on forced colors, as Windows' contrast themes do. This was seen with Chromium's emulation, in both light and dark. Fill with "One treatment at a time", and pick Shade.

**The right answer.** A1 should be the tank that's outlined, as it is in ordinary colors, since it alone has Shade.

**What it did.** The other eleven tanks are outlined, and A1 isn't. Once a season is run, the page says "Pick a treatment to outline its tanks", and no tank is outlined whichever is picked. Each tank's picture and small icons are still right.

### For the owner to decide

1. **Another lesson sits badly with the labs,** much as in the first review's bug. On reef 2718, run the plan above with Chill in just A3 A4 B2 C3 C4, and treat the reef. The ending says that Minerals and Chill "never shared a tank, so their teamwork couldn't show". Below, it says "A sound design, and bad luck", and 90 or more labs get each of the two right.
2. **A move in another tab takes away Undo.** Fill a plan, choose "Empty every tank" by mistake, and give a verdict in a second tab. Undo is then disabled in the first, so the plan can't be got back. README.md doesn't say so.
3. **Large text on a phone hides the notebook's figures.** At 390 wide, with the browser's text at 24 pixels, "One by one" prints each difference on top of its treatment's name.
4. **"Does nothing" isn't taken as a verdict by the notebook's advice.** If it's the only kind that has been given, the panel still says "Give a verdict, and watch the dots."

### What was tried

All of it was on the built page, in Chromium, and all but the above held.

- Whether the notebook's advice leads to the truth. The first review checked only its arithmetic.
- The downloaded CSV of a three-season game, sorting the logbook by color, leftover, tank and treatments, arranging the tanks by color, and a dot's tip.
- Shortcuts on first load, in the Fill menu, after the focused button has gone, and with a capital S or a Russian layout. Also 130 scatters and then as many undos, and arrow keys on a verdict.
- A tab that was frozen while another ran a season and began the next plan.
- Leaving and reopening the ending 30 times in quick succession, and a worker whose file is missing or comes back as HTML. The labs were the same each time.
- Printing each screen, forced colors, large text, a tablet, and a phone on its side.

## 2027-01-09, of commit 90d52fd

One bug was found, in the ending's words. No result, figure or warning was wrong by the rules.

### The bug: the ending says that no result could tell two treatments apart, and then that the results did

**Input.** Start reef 2718, and fill with "One treatment at a time". Change Moonlight to just A1 A2 B1 B2 C1 C2, and Snails to just A3 A4 B3 B4 C3 C4. Run season 1 despite the warning. Give no verdicts, and treat the reef.

**The right answer.** The ending should tell the student one thing about whether this design could find Snails and Moonlight. It could: How to play says that a color starts from 25, and on the top two shelves Moonlight's tanks scored 42, 47, 41 and 43, and Snails' 17, 24, 23 and 20. A student who came to learn what tangled treatments cost can't believe both of the sentences below.

**What it did.** The same screen has all of these:

- "Snails and Moonlight changed in step in every season, so no result could tell them apart."
- "Your results held the answers for Snails, Plankton, Moonlight and the sunny shelf, which you got wrong or left open."
- Moonlight is right in 100 labs, and Snails in 98.

It happens with identical assignments too. With Moonlight in just A1 to A4 and Snails left in A3, "no result could tell" Moonlight from the top shelf, and yet the results "held the answers" for Moonlight and the sunny shelf. In random games, that lesson also appeared above the heading "A sound design".

### For the owner to decide

The first two are README.md's open questions. Both were tried on reef 2718, and every plan is "One treatment at a time" but for the changes that are named.

1. **The green note can reassure wrongly.** Season 1 has Shade in A1 A2 B1 B2 C1 C2, and Chill in the other six. Season 2 has Shade in no tank and Chill in all twelve. The planner says "No warnings. Earlier seasons answer what this one can't.", and Run spends the season with no question. The notebook then says of Shade, "So far, this can't be told apart from Chill."
2. **Leaving out two treatments is still scolded.** After an unchanged season 1, season 2 leaves out Snails and Chill. The planner says that they have identical assignments, and Run asks. SPEC.md requires that, though it's the habit that the ticket wanted to stop teaching.
3. **On a phone, a slow double tap can spend a season.** At 390 by 800, run season 1, fill season 2, and go back to look at season 1. Tap "Plan season 2" twice. "Run season 2" appears under the finger, and a plan with no warning is run with no question. Taps 0.3 seconds apart were safe, and taps 0.45 seconds apart ran it.

The settled limit on two tabs is as README.md says. With Run in one tab and a press on a tank in another at the same millisecond, the season was saved and then lost in 3 tries of 10.

### What was tried

All of it was on the built page, in Chromium.

- The ticket's eight cases, and other pairs of seasons with identical, opposite, unused and everywhere treatments.
- 24 random games of one to three seasons, many of them tangled, against a separate model. Every color, difference, ±, pair's bonus, estimate, typical miss and leftover agreed. So did each of the hundred labs' outcomes, in the nine games where they were compared.
- Double clicks and taps at five sizes, a repeated or held Enter, and shortcuts while a dialog is open.
- A yes after another tab's change, a new reef from another tab, a reload, and Back to a page whose game had moved on.
- Storage that's full and then freed, storage that's blocked, a save cut short, odd reef numbers, and the ending with no network.
- Sorting the logbook by a column that's then taken away, and each screen at 320 wide. There "One by one" is 13 pixels too wide.
