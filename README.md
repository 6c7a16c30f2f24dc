# Twelve Tanks of Coral

This is a web game that teaches science students to design experiments. It shows that changing one thing at a time soon runs out of trials, and that overlapping them can find even two things that only work together.

The imaginary lantern coral has gone pale. Of seven treatments, two help alone, two help only together, one harms and two do nothing. You have twelve tanks and three seasons to tell which is which, and one of the tanks' three shelves gets extra sun.

## How to play

You need Stet, and Node 22.15 or later. Stet's pages are experimental, and this one has been tried only in Chromium. Run this command in the project's folder, and open http://127.0.0.1:8080.

    stet run --watch

The page has three screens, and saves your game in the browser as you go.

- In **Tanks**, you pick a treatment and press the tanks that should get it. The planner warns of what your plan can't tell you. When you run the season, each tank gets a score for its color.
- In the **Notebook**, you compare the tanks with and without each treatment and pair. You give eight verdicts, on the seven treatments and the sunny shelf, and together they're your theory. Subtract it to see what it was hiding.
- At the **Reef**, you load up to four treatments on the boat, and treat the reef. The ending gives the answers. A hundred other labs then repeat your seasons, to show whether you had a good design or good luck.

### An example

A reef's number decides its answers and its luck, so a whole class can play the same one and compare designs. This example gives away reef 2718.

1. Press **New reef**, enter 2718, and press **Start**.
2. Press **Fill**, choose **One treatment at a time**, and press **Run season 1**. Moonlight's tank scores 49 and Snails' scores 17, but no two treatments have met yet.
3. Press **Plan season 2**. Press **Fill**, choose **Reverse last season**, and press **Run season 2**.
4. Open the **Notebook**, and then **In pairs**. Minerals + Chill leads with a bonus of +28, so press **Name these as the pair**.
5. Open **One by one**, and turn on **Subtract my theory**. Moonlight and the bottom shelf stand out, at +8 each. Choose **Helps alone** for Moonlight, and **Bottom shelf** as the sunny one.
6. The largest differences that are left are −4 for Snails and +3 for Plankton. Choose **Harms** for Snails, **Helps alone** for Plankton, and **Does nothing** for Shade and Current. The typical miss falls to 3.5.
7. Open the **Reef**, and load Plankton, Minerals, Chill and Moonlight. Press **Treat the reef**, and then **Yes, treat it**.

The ending says "The reef is fully restored" and "You got 8 of 8 verdicts right". It calls yours "A sound design", since 97 of the hundred labs solved the reef with it.

## The rules

[SPEC.md](SPEC.md) is the game's brief. Several rules speak of a season that *separates* two treatments, or a treatment and a shelf. That means that they were neither in just the same tanks nor exact opposites in it, so a season that had only one of them in no tank can count.

### What must always hold

- Each tank gives exactly one result per season, with natural variation of its own, and rearranging the display never rerolls it.
- The true effects stay fixed throughout a game.
- The same number gives everyone the same reef, with the same luck, in every version of the page.
- The planner warns whenever two treatments, or a treatment and a shelf, have identical assignments. No earlier season answers that warning, even for treatments that are in no tank or in every tank.
- A warning that no earlier season has answered is always shown. Its plan is run only after a yes, to a question that has just the warnings that the planner shows.
- The planner has no green note while two treatments, or a treatment and a shelf, have been separated by no season, counting the planned one.
- What counts as answered goes by the plans that were run, and never by results or verdicts, so it gives no answer away.
- If there were no luck and the player's other verdicts were true, subtracting their theory would leave the true pair's tile with just its true bonus, or "?" where that can't be told.
- The hundred labs' figures depend only on the reef and the seasons that were run, so they're the same for everyone, in every tab and after a reload.
- Nothing of the labs shows until this game's reef is treated, and they never change the game or its results.
- Every lab is counted exactly once, and never settles a verdict on which its closest theories disagree.

### Seasons and colors

- A tank's color is 25, plus its treatments' effects, plus 10 on the sunny shelf, plus luck of up to 12 either way. Nothing carries over from one season to the next. The reef has no sun and no luck.
- A season with no tank treated has a heading of its own. That goes by the plan alone, so it gives no answer away.

### The planner's warnings

- Treatments that are in no tank count as identical, so an empty plan has a warning.
- The planner warns of a treatment that's in no tank or in every tank, unless it's already named as identical to another. A season that had it in some tanks but not all answers that warning.
- The planner warns of exact opposites. A season that separated the two answers that warning. A treatment in no tank and one in every tank count as exact opposites only once both of their own warnings are answered, and never if either is named as identical to another.
- The planner leaves out a warning that any one earlier season of this game has answered. The others keep their words and their order, and the plan can still be run once the player confirms it.
- With no warning to show, Run starts the season at once. If earlier seasons answered some, the green note reads "No warnings. Earlier seasons answer what this one can't."

### The notebook

- The ± is two standard errors, and the notebook says so.
- With the theory subtracted, each pair's tile is worked out by itself. The named helpers, harmers and shelf are sized as the "Your theory" panel sizes them, but together with that tile's own pair. All but that pair are then taken off the colors. Which pair the player has named makes no difference.
- If the pair's size can't be told from theirs, its tile and the close-up's four averages are "?", and the close-up says why. Named effects that can't be told from each other still come off, together.
- With the theory subtracted, the logbook has each result's leftover too. The CSV has only the results.

### The ending

- The reef can be treated after any season. That ends the game.
- A verdict that was left open has a question mark, as a lab's open one does, and earns no point.
- The ending's lessons may say that the pair never shared a tank, or that two things changed in step. A lab can sometimes get around that, since it knows the number of each role and the usual sizes. Just when the ending has either lesson, it says so, once, after the lessons.

### The hundred labs

- Lab N, from 1 to 100, runs the player's seasons with this reef's effects and sunny shelf, and reef N's luck. A plan that wasn't run doesn't count. A lab's colors are never shown.
- A lab tries all 1,890 theories that have the promised number of each role and one sunny shelf. A theory predicts 25, +13 for each helper, −12 for the harmer, +22 for both partners together and +10 on its sunny shelf. The lab keeps every theory that has the smallest sum of squared misses.
- A verdict is open if those theories disagree on it, and otherwise right or wrong. A lab is *misled* if any verdict is wrong, else *unsure* if any is open, and else it has *solved* the reef.
- A design is sound if at least 80 labs solve the reef, and otherwise shaky. The player's own results are read as a lab's are. They were bad luck if a sound design's don't solve it, and good luck if a shaky one's do.
- After each season that was run, the player's design is compared with "One treatment at a time" and with "Overlapping". All three of Overlapping's plans can be seen, however many seasons were run.
- The picture has the labs in order, ten to a row, and starts with lab 1 chosen.
- The labs aren't saved. They're worked out in a worker whenever the ending is opened. If no worker can be loaded, the page does the work itself.

### Saving and starting over

- All of a browser's tabs play one game. If one tab changes anything while a second is asking to run a season or treat the reef, a yes there does nothing, and says so.
- A save that can't be read gives way to a new game, and the page says so. The new game is kept from its first move, and until then the old text is left as it is.
- New reef has no undo. It erases the last game, even a finished one, and its dialog says so.
- Every screen shows the reef's number. A reef may be replayed, even after its answers have been seen.

### High contrast and large text

- With forced colors, as in a high contrast theme, just the picked treatment's tanks are outlined. The picked treatment, pair and lab are filled with the system's highlight.
- From 320 pixels wide, with the browser's text at up to 24 pixels, "One by one" has no overlap and no sideways scrolling. Where there's too little room, each verdict gets a line to itself.

### Known limits

- The answers are in the saved game, so it can't serve as an exam.
- With few results, a false pair can lead the tiles even when the theory is subtracted.
- If two tabs save within a few milliseconds, one move can be lost, even a season.
- A move in another tab clears Undo.
- On a phone, a slow double tap on "Plan season 2" can run a finished plan that has no warning.
- If no worker can be loaded, a slow phone may pause while it works out the labs.

## What's proved

A proof covers every input, and `stet prove` checks them all. Most of them are about the rules' code, in site/src/rules. That the page hands that code the right things, and shows its answers faithfully, is only tested.

### The game

A *move* is changing the plan, running a season, giving a verdict, loading or unloading the boat, or treating the reef. Starting a new reef isn't one.

- Each tank has exactly one result for each season that has been run. Seasons are run once each, in order, and there are at most three.
- No move changes the true effects, the luck or an earlier result. Once the reef is treated, no move changes the seasons, or the verdicts and recipe that were handed in.
- Running a season or treating the reef goes ahead just when the rules allow it, and the save hasn't changed since the player was asked. The season uses the plan that's in the tanks, and the reef gets the latest verdicts and recipe.
- Each move saves the change that it's given, and leaves the player's other work alone, except that running a season empties the plan and naming a pair replaces the last one. Working out the new plan, after a press on a tank, Scatter, Fill or Undo, is only tested.
- The boat is never overloaded.
- Rearranging a season's tanks puts them in the chosen order, and never changes, drops or repeats a result.
- The game hands over its answers once the reef is treated, and no sooner. The page could still work them out from the reef's number, and that its text gives none away is only tested.

### The warnings

- Two treatments, or a treatment and a shelf, are called identical just when they're in the same tanks, whatever earlier seasons did.
- The planner also finds every treatment that's in no tank or in every tank, and every pair of exact opposites. It raises no false alarm. A treatment that's in no tank or in every tank may be warned of only as identical to another.
- A warning that it finds is left out in just two cases, and the rest keep their order. Either an earlier season has answered it, or it calls no tank and every tank opposites while one of the two is still named in another warning. What that order is, and that no warning comes twice, are only tested.
- There's always a warning if some treatment has never been in some tanks but not all, counting the planned season.
- There's always a warning if no season, counting the planned one, separates a treatment from some other treatment or shelf.

### Colors and the score

- A tank's color is 25, plus its treatments' effect, plus 10 on the sunny shelf, plus the luck of that tank and season. It's always from 0 to 100. How the luck is drawn is only tested.
- A mix of treatments adds the same amount in every tank, in every season and on the reef.
- Every reef has the promised number of each role. Each treatment does what its role says, and no other treatment but its partner changes its effect.
- The recipe that's called best can't be beaten, and fits on the boat. Only a recipe that's as good restores the reef 100%.
- The true theory gets all eight verdicts right, and no other does.

### The labs

The steps of a lab's work are proved one at a time. That they add up to the right figures is only tested. That includes listing the 1,890 theories, giving each lab and the player's own results the right tanks and luck, and putting each lab in the right count.

- A game has labs just when its reef has been treated. Two finished games with the same reef and seasons have the same labs, whatever their players said or loaded.
- A theory predicts a tank's color as "The hundred labs" says above.
- Of the theories that it's given, a lab keeps just those that have the smallest sum of squared misses. It never settles a verdict on which they disagree. That it settles all the others is only tested.
- A verdict is marked right just when it's true, and open just when it wasn't settled. A lab is misled just when a verdict is wrong, and has solved the reef just when it would get full marks.
- There are 100 labs. The counts of solved, unsure and misled add up to 100, and so do each verdict's counts of right, open and wrong.
- A design is sound just when its count of solved is at least 80. It's bad luck just when a sound design's own results don't solve the reef, and good luck just when a shaky one's do.

### Every control on the page

These are in site/src/app.stet, and cover any control that's added later too. They rest on Stet's experimental model of a page.

- While there's a save that can be read, only the New reef dialog can start another game. Everything else that saves goes through one function, `session.play`. That it does no more than make a move is only tested.
- A plan that has an unanswered warning is run only after a yes, and the reef is treated only after one. What the question says, and that Run asks none when no warning is left, are only tested.

## What's checked as the page runs

- A save is read only if its numbers are in range and it keeps the limits on seasons and on the boat. One that's edited by hand within those is believed.
- No treatment on a reef has two roles. That's checked whenever a reef is made or loaded, and the proofs about roles rest on it. A test makes all 9,999.

## What's only tested

A test covers only the cases that it tries. `stet test --scripts` runs them all.

- All that the page draws and says is only tested. Whole games are played through the page, in one tab and in two, and their results are read back. The example above is one of them.
- In each of the three seasons, the warnings that are shown and the question before a run are compared with a plain model, which is a simple second version of the rule. The two green notes, and the ending's ticks, crosses and question marks, are read from the page.
- A number always gives the same reef. A fingerprint pins all 9,999, and reef 314's 36 results are read from the page. If one of those tests fails, teachers' answers have become wrong, so mend the code and not the test.
- Each of a game's 36 results has luck, which over all the reefs is even-handed, as large as the page says and uncorrelated with the others'.
- The page's text gives away no answer until the reef is treated. Two reefs that have different answers and the same results read just the same.
- A save that an earlier version wrote is still read, and one with a value changed is refused or still sound. Tests also try saving, reloading and Undo.
- New reef starts a game only when its form is sent, and no one key in a dialog that has just opened does what can't be undone.
- The keyboard reaches each control's tip and works the picture of the labs, and the tray of treatments doesn't hide the focus.
- The notebook's averages and fits, a score short of full marks, and the lessons at the end are compared with worked examples.
- On generated games, all 21 subtracted tiles are compared with a plain model, and with no luck the true pair's is compared with its true bonus. Some tiles of reefs 74 and 2718 are read from the page and compared with fixed figures.
- The labs' counts for reefs 6, 15, 54 and 2718 are read from the page and compared with fixed figures. So are the comparison by season, Overlapping's plans, and which answers the player is told that their results held. On generated games, the verdicts of a lab and of the player's own results are compared with a plain model.
- The page shows nothing of the labs before the reef is treated or after a new one starts. It shows the same labs in two tabs, after a reload and for an earlier version's save.
- The labs leave the save alone. Once they've shown, it differs from the one before the reef was treated only by the verdicts and recipe that were handed in.
- The labs and the logbook fit a phone. That the page doesn't freeze was only measured by hand.
- The scripts in test/ try high contrast and large text, since Stet's page tests can set neither. With Chromium's emulation of forced colors, light and dark, the pixels have to show just what's picked, in readable text. "One by one" is measured at many widths from 320 pixels, with text at 16, 20 and 24, and the other screens at four of those sizes.
- The game teaches what it means to. On 40 reefs, the theory that fits best is the true one on at least 38 after three scattered seasons, and on at most 8 after three seasons of one treatment at a time.

## The code

| In site/src | |
|-|-|
| rules/ | The game, its moves and its statistics, with no vars or views |
| session.stet | The saved game, and the only code that writes it |
| views/ | The three screens and their parts |
| art/ | The corals, tanks and reef, in SVG |

`stet release` writes the finished site to site/dist.

The page uses Stet's look, icons, tabs, dialogs, menus, tooltips, toasts, shortcuts, undo and data table. It leaves out extra/sortable, since dragging a tank to another place would look like moving it to another shelf. The planner's warnings aren't toasts, since each has to stay while it's true. The rows of plots, the triangle of pairs and the picture of the labs are charts in a fixed order, so they don't use the data table, though the picture takes its keys from it.
