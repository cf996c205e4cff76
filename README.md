# Flaky Test Diary

A volunteers' log of tests that fail only sometimes, which says how many clean runs a fix needs before it deserves to be believed. It's a web page with no server, written in Stet. Stet's pages are experimental.

    stet run --watch    # serves it on this computer, and needs Node 22.15 or later
    stet test           # some of the page's tests need Chromium
    stet prove
    stet release        # writes the site to site/dist

The page opens with made-up tests, which you can remove. **Add a test**, **Log runs** as you make them, and **Record a fix** when one lands. The form says what an entry will change before you save it. Each test shows its failure rate, where it fails, the chance of its streak by luck and the runs still needed. **How it decides** explains the arithmetic, and sets the bar for luck at 10%, 5% or 1%.

The diary stays in your browser, which has room for about 5 MB. **Share** downloads it, or merges in another volunteer's file.

## Open questions

The brief leaves these open. This is what the page does today.

- **Is a failure "new" if it's logged late?** Entries go by when they happened. An old failure leaves the clean runs made since it, and reopens the story only if it came after the latest fix.
- **May failures from before a fix affect its verdict?** They set the rate that the streak has to beat, so logging more of them can lower the number of runs needed.
- **What's the chance by luck if a test has failed on several platforms?** Each needs its own streak, and the page reports the least proven one.
- **Can a test be probably fixed without a fix that's holding?** No. The page only points out that it has gone quiet.

## The rules, and what's proved

These are proved for every story. The first four are in [promises.stet](site/src/promises.stet).

- **Runs made before a fix never count toward proving it.** They add nothing to its streak, and adding clean ones never makes a test probably fixed.
- **Passes on a platform where the test never failed are no evidence.** Adding them never changes whether it's probably fixed.
- **One new failure resets the streak to zero** on every platform, and is a relapse if there's been a fix. An entry logged as just now is never dated before those on record.
- A test that's probably fixed has passed, since every fix and every failure, on each platform where it ever failed.
- **Earlier attempts stay on record.** Logging, striking out and merging never remove an entry or change what it says. Deleting a whole test does, and the page's function for that is only called after a yes.
- A test is probably fixed exactly when it has failed, a fix is later than every failure, and the chance by luck is below the bar on each platform where it failed.
- The runs that a platform is said to need are enough to bring that chance below the bar, and one fewer isn't.

These are only tested:

- That the chance by luck is Laplace's rule of succession, rounded up. It's compared with a plain version of that rule.
- Failure rates and their 95% Wilson ranges, totals over platforms, and the forecast for a fix that's still to come.
- That the form's numbers reach the right test, and that a platform is matched whatever its capitals.
- That a merge brings in all of the other diary's entries, each once and in the right story.
- Saving, two tabs at once, and all that the page says and draws.

The arithmetic takes runs to be independent, and entries to be dated truly. Nothing checks that.

## Other rules that you'll notice

- A new fix starts the streak over. The passes in a batch that has a failure aren't in any streak.
- A tie in time goes against the fix: clean runs count as before it, and failures as after it.
- After a relapse, a streak has to beat both the platform's overall rate and its rate since the fix that failed there.
- An entry can't be edited. Strike it out and log it again. It stays in sight, counts for nothing and can be restored.
- A batch has 1 to 1,000,000 runs. A time in the future is refused, and so is a file with an entry more than an hour ahead.
- A merge matches tests by their origin or else their name, and keeps your names and your bar for luck. It brings back a test that you deleted, if the file has it. If the file has renamed one of your tests and given its old name to another, that one arrives as "name (2)".
- A file is refused whole if it gives one id to two different entries, or one of your entries' ids to something else. That can happen if it was edited by hand.
- If two tabs save within a few milliseconds of each other, the browser may lose one change.

## The code

In site/src, the rules are in `odds`, `story`, `evidence`, `verdict` and `diary`, and are proved against `odds_spec` and `evidence_spec`. `saved` holds the state, and the views start from `app`.

The page uses Stet's look, data_table, uploads, icons, dialog, menus, combobox, toasts and tooltips. It leaves out tabs, since a story reads best as one page, shortcuts, since it has few commands, and extra/undo, since a mistake should stay on record. Stet has no part for charts here, so those are drawn by hand.
