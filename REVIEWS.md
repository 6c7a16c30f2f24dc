# Reviews

## 2027-01-09, of commit 90d52fd

One bug was found, in the ending's words. No result, figure or warning was wrong by the rules.

### The bug: the ending says that no result could tell two treatments apart, and then that the results did

**Input.** Start reef 2718, and fill with "One treatment at a time". Change Moonlight to just A1 A2 B1 B2 C1 C2, and Snails to just A3 A4 B3 B4 C3 C4. Run season 1 despite the warning. Give no verdicts, and treat the reef.

**The right answer.** The ending should tell the student one thing about whether this design could find Snails and Moonlight. It could: How to play says that a color starts from 25, and on the top two shelves Moonlight's tanks scored 42, 47, 41 and 43, and Snails' 17, 24, 23 and 20. A student who came to learn what tangled treatments cost can't believe both of the sentences below.

**What it did.** The same screen has all of these:

- "Snails and Moonlight changed in step in every season, so no result could tell them apart."
- "Your results held the answers for Snails, Plankton, Moonlight and the sunny shelf, which you got wrong or left open."
- Moonlight is right in 100 labs, and Snails in 98.

It happens with identical assignments too. With Moonlight in just A1 to A4 and Snails left in A3, "no result could tell" Moonlight from the top shelf, and yet the results "held the answers" for Moonlight and the sunny shelf. In random games, that lesson also appeared above the heading "A sound design".

### For the owner to decide

The first two are README.md's open questions. Both were tried on reef 2718, and every plan is "One treatment at a time" but for the changes that are named.

1. **The green note can reassure wrongly.** Season 1 has Shade in A1 A2 B1 B2 C1 C2, and Chill in the other six. Season 2 has Shade in no tank and Chill in all twelve. The planner says "No warnings. Earlier seasons answer what this one can't.", and Run spends the season with no question. The notebook then says of Shade, "So far, this can't be told apart from Chill."
2. **Leaving out two treatments is still scolded.** After an unchanged season 1, season 2 leaves out Snails and Chill. The planner says that they have identical assignments, and Run asks. SPEC.md requires that, though it's the habit that the ticket wanted to stop teaching.
3. **On a phone, a slow double tap can spend a season.** At 390 by 800, run season 1, fill season 2, and go back to look at season 1. Tap "Plan season 2" twice. "Run season 2" appears under the finger, and a plan with no warning is run with no question. Taps 0.3 seconds apart were safe, and taps 0.45 seconds apart ran it.

The settled limit on two tabs is as README.md says. With Run in one tab and a press on a tank in another at the same millisecond, the season was saved and then lost in 3 tries of 10.

### What was tried

All of it was on the built page, in Chromium.

- The ticket's eight cases, and other pairs of seasons with identical, opposite, unused and everywhere treatments.
- 24 random games of one to three seasons, many of them tangled, against a separate model. Every color, difference, ±, pair's bonus, estimate, typical miss and leftover agreed. So did each of the hundred labs' outcomes, in the nine games where they were compared.
- Double clicks and taps at five sizes, a repeated or held Enter, and shortcuts while a dialog is open.
- A yes after another tab's change, a new reef from another tab, a reload, and Back to a page whose game had moved on.
- Storage that's full and then freed, storage that's blocked, a save cut short, odd reef numbers, and the ending with no network.
- Sorting the logbook by a column that's then taken away, and each screen at 320 wide. There "One by one" is 13 pixels too wide.
