# Twelve Tanks of Coral

A game about designing experiments. The imaginary lantern coral has gone pale. Of seven treatments, two help alone, two help only together, one harms and two do nothing, and one of the lab's three shelves gets extra sun. You have twelve tanks and three seasons to tell which is which.

1. **Tanks.** Pick a treatment, and press the tanks that should get it. Read the planner's warnings, and run the season.
2. **Notebook.** Compare tanks with and without each treatment and pair. Give your verdicts, see how well they fit, and subtract them to find what they were hiding.
3. **Reef.** Load up to four treatments on the boat, and treat the reef. Then you see the answers, and what your design did for you. A hundred other labs then repeat your seasons, to show whether it was a good design or good luck.

The game is saved in the browser. Everyone who enters the same number under **New reef** gets the same reef, so a class can compare designs, and every screen shows that number. The answers are in the saved game too, so it isn't an exam.

It's written in Stet, whose pages are experimental. It has been tried only in Chromium.

    stet run --watch    # serves it at http://127.0.0.1:8080, and needs Node 22.15 or later
    stet test           # with --scripts, it also tries high contrast and large text in Chromium
    stet prove
    stet release        # writes the site to site/dist

## The rules

- Each tank gives exactly one result per season, and rearranging the display never rerolls it.
- The planner warns whenever two treatments, or a treatment and a shelf, have identical assignments, whatever earlier seasons did.
- A warning that no earlier season has answered is always shown, and its plan is run only after a yes.
- There's no green note while two treatments, or a treatment and a shelf, have been separated by no season, counting the planned one.
- The question before a run has just the warnings that the planner shows.
- What counts as answered goes by the plans that were run, and never by results or verdicts, so it gives no answer away.
- The true effects stay fixed throughout a game.
- Every result has natural variation of its own.
- The same number gives everyone the same reef, in every version of the page.
- The hundred labs' figures depend only on the reef and the seasons that were run, so they're the same for everyone, in every tab and after a reload.
- Nothing of the labs shows until this game's reef is treated, and they never change the game or its results.
- Every lab is counted exactly once, and never settles a verdict on which its closest theories disagree.

The owner has settled these:

- A reef may be replayed, even after its answers have been seen, and its luck is the same.
- New reef has no undo. It erases the last game, even a finished one, and its dialog says so.
- The notebook's ± is two standard errors, and the notebook says so.
- A save that can't be read gives way to a new game, and the page says so. The new game is kept from its first move, and until then the old text is left as it is.
- At the ending, a verdict that was left open has a question mark, as a lab's open one does, and earns no point.
- No earlier season answers a warning of identical assignments.
- It's a known limit that if two tabs save within a few milliseconds, one move can be lost, even a season.
- It's a known limit that a move in another tab clears Undo.
- It's a known limit that on a phone, a slow double tap on "Plan season 2" can run a finished plan that has no warning.

Where the brief is silent, these were chosen:

- A tank's color is 25, plus its treatments' effects, plus 10 on the sunny shelf, plus luck of up to 12 either way. Nothing carries over from one season to the next. The reef has no sun and no luck.
- Treatments that are in no tank count as identical, so an empty plan has a warning. The planner also warns of exact opposites, and of a treatment that's in every tank or none, unless it's already named as identical to another. A plan with unanswered warnings can still be run, once you confirm it.
- The reef can be treated after any season. That ends the game.
- All of a browser's tabs play one game. If one tab changes anything while a second is asking to run a season or treat the reef, a yes there does nothing, and says so.
- With the theory subtracted, the logbook has each result's leftover too. The CSV has only the results.
- With forced colors, as in a high contrast theme, just the picked treatment's tanks are outlined. The picked treatment, pair and lab are filled with the system's highlight.
- From 320 pixels wide, with the browser's text at up to 24 pixels, "One by one" has no overlap and no sideways scrolling. Where there's too little room, each verdict gets a line to itself.
- A season with no tank treated has a heading of its own. That goes by the plan alone, so it gives no answer away.

### Subtracting a theory from the pairs

- For each tile, the named helpers, harmers and shelf are sized as the panel sizes them, but together with that tile's own pair. All but that pair are then taken off the colors. Which pair the player has named makes no difference.
- If the pair's size can't be told from theirs, its tile and the close-up's four averages are "?", and the close-up says why. Named effects that can't be told from each other still come off, together.
- If there were no luck and the player's other verdicts were true, the true pair's tile would show just its true bonus, or "?" where that can't be told. With few results, a false pair can still lead.

### Answered warnings

- The planner leaves out a warning that any one earlier season of this game has answered, and Run neither counts it nor asks about it. The others keep their words and their order.
- A warning that a treatment is in no tank, or in every tank, is answered by a season that had it in some tanks but not all.
- A warning of exact opposites is answered by a season that separated the two, which means that they were neither identical nor exact opposites in it. So a season that had just one of them in no tank can count.
- When one treatment is in no tank and another is in every tank, and both of those warnings are answered, the two count as exact opposites. They get that warning, in its usual words and place, unless an earlier season separated them. A treatment that's named as identical to another has no such warning to be answered, so it isn't named again.
- A warning of identical assignments is never left out, even for treatments that are in no tank or in every tank.
- If there were warnings and none is left, the green note reads "No warnings. Earlier seasons answer what this one can't.", and Run starts the season at once.

### The hundred labs

- Lab N, from 1 to 100, runs the player's seasons with this reef's effects and sunny shelf, and reef N's luck. A plan that wasn't run doesn't count. A lab's colors are never shown.
- A lab tries all 1,890 theories that have the promised number of each role and one sunny shelf. A theory predicts 25, +13 for each helper, −12 for the harmer, +22 for both partners together and +10 on its sunny shelf. The lab keeps every theory that has the smallest sum of squared misses.
- A lab knows the number of each role and the usual sizes, so it can sometimes find a pair that never shared a tank, or tell apart two things that changed in step. Just when the ending has either of those lessons, it says so, once, after the lessons.
- A verdict is open if those theories disagree on it, and otherwise right or wrong. A lab is *misled* if any verdict is wrong, else *unsure* if any is open, and else it has *solved* the reef.
- A design is sound if at least 80 labs solve the reef, and otherwise shaky. The player's own results are read as a lab's are. They were bad luck if a sound design's don't solve it, and good luck if a shaky one's do.
- After each season that was run, the player's design is compared with "One treatment at a time" and with "Overlapping". All three of Overlapping's plans can be seen, however many seasons were run.
- The picture has the labs in order, ten to a row, and starts with lab 1 chosen.
- The labs aren't saved. They're worked out in a worker whenever the ending is opened. If no worker can be loaded, the page does the work itself, and a slow phone may then pause.

## What's proved

Most of the proofs are about the rules' code, in site/src/rules. That the page hands that code the right things, and shows its answers faithfully, is only tested.

### The game

A *move* is changing the plan, running a season, giving a verdict, loading or unloading the boat, or treating the reef. Starting a new reef isn't one.

- Each tank has exactly one result for each season that has been run. Seasons are run once each, in order, and there are at most three.
- No move changes the true effects, the luck or an earlier result. Once the reef is treated, no move changes the seasons, or the verdicts and recipe that were handed in.
- Running a season or treating the reef goes ahead just when the rules allow it, and the save hasn't changed since the player was asked. The season uses the plan that's in the tanks, and the reef gets the latest verdicts and recipe.
- Each move saves the change that it's given, and leaves the player's other work alone, except that running a season empties the plan and naming a pair replaces the last one. Working out the new plan, after a press on a tank, Scatter, Fill or Undo, is only tested.
- The boat is never overloaded.
- Rearranging a season's tanks puts them in the chosen order, and never changes, drops or repeats a result.
- The game hands over its answers once the reef is treated, and no sooner. The page could still work them out from the reef's number, and that its text gives none away is only tested.

### The planner's warnings

- Two treatments, or a treatment and a shelf, are called identical just when they're in the same tanks, whatever earlier seasons did.
- The planner also finds every treatment that's in no tank or in every tank, and every pair of exact opposites among the other treatments and the shelves. It raises no false alarm. A treatment that's in no tank or in every tank may be warned of only as identical to another.
- Just the warnings that an earlier season has answered are left out, and the rest keep their order. Season 1 loses none and gains none.
- The only warning that's added is of exact opposites, for a treatment in no tank and one in every tank. It's there just when both of their own warnings are answered, and no earlier season separated them. Its place in the list, and that it's there only once, are only tested.
- There's always a warning if some treatment has never been in some tanks but not all, counting the planned season.
- There's always a warning if no season, counting the planned one, separates a treatment from some other treatment or shelf.

### Colors and the score

- A tank's color is 25, plus its treatments' effect, plus 10 on the sunny shelf, plus the luck of that tank and season. It's always from 0 to 100. How the luck is drawn is only tested.
- A mix of treatments adds the same amount in every tank, in every season and on the reef.
- Every reef has the promised number of each role. Each treatment does what its role says, and no other treatment but its partner changes its effect.
- The recipe that's called best can't be beaten, and fits on the boat. Only a recipe that's as good restores the reef 100%.
- The true theory gets all eight verdicts right, and no other does.

### The labs

The steps of a lab's work are proved one at a time. That they add up to the right figures is only tested. That includes listing the 1,890 theories, giving each lab and the player's own results the right tanks and luck, and putting each lab in the right count.

- A game has labs just when its reef has been treated. Two finished games with the same reef and seasons have the same labs, whatever their players said or loaded.
- A theory predicts a tank's color as "The hundred labs" says above.
- Of the theories that it's given, a lab keeps just those that have the smallest sum of squared misses. It never settles a verdict on which they disagree. That it settles all the others is only tested.
- A verdict is marked right just when it's true, and open just when it wasn't settled. A lab is misled just when a verdict is wrong, and has solved the reef just when it would get full marks.
- There are 100 labs. The counts of solved, unsure and misled add up to 100, and so do each verdict's counts of right, open and wrong.
- A design is sound just when its count of solved is at least 80. It's bad luck just when a sound design's own results don't solve the reef, and good luck just when a shaky one's do.

### Every control on the page

These are in site/src/app.stet, and cover any control that's added later too. They rest on Stet's experimental model of a page.

- While there's a save that can be read, only the New reef dialog can start another game. Everything else that saves goes through one function, `session.play`. That it does no more than make a move is only tested.
- A plan that has an unanswered warning is run only after a yes, and the reef is treated only after one. What the question says, and that Run asks none when no warning is left, are only tested.

## What's checked as the page runs

- A save is read only if its numbers are in range and it keeps the limits on seasons and on the boat. One that's edited by hand within those is believed.
- No treatment on a reef has two roles. That's checked whenever a reef is made or loaded, and the proofs about roles rest on it. A test makes all 9,999.

## What's only tested

- All that the page draws and says. In each of the three seasons, the warnings that are shown and the question before a run are compared with a plain model, which knows the earlier seasons. The two green notes, and the ending's ticks, crosses and question marks, are read from the page. Whole games are played through the page, in one tab and in two, and their results are read back.
- That a number always gives the same reef. A fingerprint pins all 9,999, and reef 314's 36 results are read from the page. If one of those tests fails, teachers' answers have become wrong, so mend the code and not the test.
- That each of a game's 36 results has luck, which over all the reefs is even-handed, as large as the page says and uncorrelated with the others'.
- That the page's text gives away no answer until the reef is treated. Two reefs that have different answers and the same results read just the same.
- That a save which an earlier version wrote is still read, and that one with a value changed is refused or still sound.
- Saving, reloading, undo, and two tabs that play the same game.
- That New reef starts a game only when its form is sent, and that no one key in a dialog that has just opened does what can't be undone.
- That the keyboard reaches each control's tip, and that the tray doesn't hide the focus.
- The notebook's averages and fits, a score short of full marks, and the lessons at the end.
- The subtracted tiles. On generated games, all 21 are compared with a plain model, and with no luck the true pair's is compared with its true bonus. Some of reef 74's are read from the page and compared with the owner's.
- The labs' figures. Those for reefs 6, 15, 54 and 2718 are read from the page and compared with the owner's. On generated games, the verdicts of a lab and of the player's own results are compared with a plain model.
- The comparison by season, Overlapping's plans, and which answers the player is told that their results held.
- That the page shows nothing of the labs before the reef is treated or after a new one starts, shows the same labs in two tabs, after a reload and for an earlier version's save, and leaves the save alone.
- That the labs and the logbook fit a phone, and that the keyboard works the picture. That the page doesn't freeze was only measured by hand.
- High contrast and large text, by the scripts in test/, since Stet's page tests can set neither. With Chromium's emulation of forced colors, light and dark, the pixels have to show just what's picked, in readable text. "One by one" is measured at many widths from 320 pixels, with text at 16, 20 and 24, and the other screens at four of those sizes.
- That the game teaches what it means to. On 40 reefs, the theory that fits best is the true one on at least 38 after three scattered seasons, and on at most 8 after three seasons of one treatment at a time.

## The code

| In site/src | |
|-|-|
| rules/ | The game, its moves and its statistics, with no vars or views |
| session.stet | The saved game, and the only code that writes it |
| views/ | The three screens and their parts |
| art/ | The corals, tanks and reef, in SVG |

The page uses Stet's look, icons, tabs, dialogs, menus, tooltips, toasts, shortcuts, undo and data table. It leaves out extra/sortable, since dragging a tank to another place would look like moving it to another shelf. The planner's warnings aren't toasts, since each has to stay while it's true. The rows of plots, the triangle of pairs and the picture of the labs are charts in a fixed order, so they don't use the data table, though the picture takes its keys from it.
