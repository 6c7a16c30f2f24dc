# Twelve Tanks of Coral

A game about designing experiments. The imaginary lantern coral has gone pale. Of seven treatments, two help alone, two help only together, one harms and two do nothing, and one of the lab's three shelves gets extra sun. You have twelve tanks and three seasons to tell which is which.

1. **Tanks.** Pick a treatment, and press the tanks that should get it. Read the planner's warnings, and run the season.
2. **Notebook.** Compare tanks with and without each treatment and pair. Give your verdicts, see how well they fit, and subtract them to find what they were hiding.
3. **Reef.** Load up to four treatments on the boat, and treat the reef. Then you see the answers, and what your design did for you.

The game is saved in the browser. Everyone who enters the same number under **New reef** gets the same reef, so a class can compare designs. The answers are in the saved game too, so it isn't an exam.

It's written in Stet, whose pages are experimental. It has been tried only in Chromium.

    stet run --watch    # serves it at http://127.0.0.1:8080, and needs Node 22.15 or later
    stet test
    stet prove
    stet release        # writes the site to site/dist

## The rules

- Each tank gives exactly one result per season, and rearranging the display never rerolls it.
- The planner warns whenever two treatments, or a treatment and a shelf, have identical assignments.
- The true effects stay fixed throughout a game.

Where the brief is silent, these were chosen:

- A tank's color is 25, plus its treatments' effects, plus 10 on the sunny shelf, plus luck of up to 12 either way. Nothing carries over from one season to the next. The reef has no sun and no luck.
- Treatments that are in no tank count as identical, so an empty plan has a warning. The planner also warns of exact opposites, and of a treatment that's in every tank or none. A plan with warnings can still be run, once you confirm it.
- The reef can be treated after any season. That ends the game.
- The notebook's ± is two standard errors. With few tanks, that's narrower than a 95% interval.

## What's proved

These are about the code in site/src/rules.

- A game has exactly one result for each tank in each season that has been run. Seasons are run once each, in order, and there are at most three.
- Nothing that a game can do changes its true effects, its luck or an earlier result. Once the reef is treated, the game doesn't change at all.
- Rearranging a season's tanks never changes, drops or repeats a result.
- The planner's list calls two treatments, or a treatment and a shelf, identical when they're in just the same tanks, and only then.
- A mix of treatments adds the same amount in every tank, in every season and on the reef. Each treatment does what its role says, whatever it's mixed with, and a tank's color is always from 0 to 100.
- No recipe beats the one that's called best, and a reef counts as 100% restored only for a recipe that's as good.

## What's only tested

- All that the page draws and says, including that it shows the planner's list, and the order in which tanks are rearranged.
- Saving, reloading, undo, and two tabs that play the same game.
- The other warnings, the notebook's averages and fits, the marking of verdicts, and the lessons at the end.
- That each of the 9,999 reefs has the promised number of each role.
- That the game teaches what it means to. On 40 reefs, the theory that fits best is the true one on at least 38 after three scattered seasons, and on at most 8 after three seasons of one treatment at a time.

## The code

| In site/src | |
|-|-|
| rules/ | The game and its statistics, with no vars or views |
| session.stet | The saved game, and every change to it |
| views/ | The three screens and their parts |
| art/ | The corals, tanks and reef, in SVG |

The page uses Stet's look, icons, tabs, dialogs, menus, tooltips, shortcuts, undo and data table. It leaves out extra/sortable, since dragging a tank to another place would look like moving it to another shelf, and toasts, since a warning has to stay while it's true. The rows of plots and the triangle of pairs are charts in a fixed order, so they don't use the data table.
