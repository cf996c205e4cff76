# Flaky Test Diary

A volunteers' log of tests that fail only sometimes, which says how many clean runs a fix needs before it deserves to be believed. It's a web page with no server, written in Stet. Stet's pages are experimental.

    stet run --watch    # serves it on this computer, and needs Node 22.15 or later
    stet test           # some of the page's tests need Chromium
    stet prove
    stet release        # writes the site to site/dist

The page opens with made-up tests, which you can remove. **Add a test**, **Log runs** as you make them, and **Record a fix** when one lands. The form says what an entry will change before you save it. Each test shows its failure rate, where it fails, the chance of its streak by luck and the runs still needed. **How it decides** explains the arithmetic, and sets the bar for luck at 10%, 5% or 1%.

**Read reports,** on the first screen, takes CI's JUnit XML files in place of the form. You give one platform for them all, and a preview says what they'll change. Only the batches are kept, and never the reports.

**Rename a platform,** beside "Where failures concentrate", renames it in every test at once, or makes two platforms one. A preview says which tests that changes.

The diary stays in your browser, which has room for about 5 MB. That's some 250 nights of 30 tests on 3 platforms, and renaming one of the three takes about 3% more. **Share** downloads it, or merges in another volunteer's file.

## Rules that the brief leaves open

- **Entries go by when they happened,** and not by when they were logged. An old failure leaves the clean runs made since it, and reopens the story only if it wasn't before the latest fix.
- **Failures from before a fix set the rate to beat, even if they're logged late.** So logging one more can make a test probably fixed with no new run. The form says so first.
- **Each platform that failed needs its own streak.** The page reports the chance by luck of the least proven one.
- **Without a fix that's holding, no test is probably fixed.** The page only points out that it has gone quiet.
- **The form asks when every batch began:** just now, or at an earlier date and time. It never guesses or remembers the answer, and previews and saves nothing without one. The latest fix that counts is shown beside the question. A fix landed just now unless you say otherwise.
- **The form takes a time to the minute, and a tie in that minute goes against the fix.** Clean runs from just now are dated by your clock, and a failure or a fix from just now follows every entry that counts. An entry that's struck out dates nothing.
- **In a merge, the copy of an entry that's been corrected more often wins,** though it may not be the later one. So a file can strike out a failure of yours without asking. The report names each entry of yours that it struck out or restored.
- **A file may be an hour ahead, and its dates are taken as true.** So its runs from just before your fix can count toward it, and your failure from just after its fix can seem to be before it. The same goes for a typed minute and an entry in it that's merged later.
- **A file's test goes into just one of yours.** If it also has the name or an entry of another real test of yours, the page can't know whether they're one test, so that other can stay probably fixed after a failure. The report warns of this, even if the entries went into a new test. It names both, and says which got the entries. Once two of your tests share an entry, even your own backup brings that warning.
- **A file that misuses an id is refused whole.** That's one that gives an id to two tests or to two different entries, or one of your entries' ids to something else. It can happen if the file was edited by hand.

## Reading CI's reports

- **Each `testcase` is one run** of the test named `classname.name`, or `name` if the `classname` is missing or empty. It failed if it holds a `failure` or an `error`. Otherwise it's no run if it holds `skipped`. Each `flakyFailure`, `flakyError`, `rerunFailure` or `rerunError` is one more run, which failed, even in a skipped `testcase`.
- **An expected failure is a failed run.** That's a `testcase` that holds `<skipped type="pytest.xfail"/>`, unless that element's `message` begins with `[NOTRUN]`, when it's only a skip.
- **A `status` of `fail`, `failed` or `error` is a failed run,** capitals aside. One of `disabled`, `notrun` or `skipped` is as if the `testcase` held `skipped`, and any other changes nothing. A sign of failure outranks every sign of a skip.
- **A report gives one batch to each test of exactly that name,** even an example, with the file's name as its note. A test that failed and isn't in the diary is added only if you tick it. Expected failures alone don't put it on that list. Other unknown tests are ignored, and so is a `testcase` whose whole name is blank.
- **A report began at the earliest `timestamp` of its `testsuite` elements. One with no zone is UTC,** whatever your browser's zone. A timestamp needs a date and a time with seconds, as in `2026-12-06T02:00:00`.
- **A date before 2000 is a placeholder, and a later placeholder is taken as true.** So a failure that's stamped 2001 counts as before your fix, and helps it. Only a `testsuite`'s timestamp is read, so a placeholder on another element, such as a case that never ran, refuses nothing.
- **A clean batch is dated by the start of its minute,** so it counts as before a fix or a failure in that minute. A batch with a failure keeps its exact time.
- **A file is refused whole** if it's malformed or isn't UTF-8, if its outermost element isn't `testsuites` or `testsuite`, if it has no timestamp, an unreadable one or any before the year 2000 in UTC, if it began in the future, or if it runs one test more often than a batch can hold. The other files still go in. An entity that a `DOCTYPE` declares is never expanded, so a file that uses one counts as malformed.
- **Files with the same text are the same report,** whatever they're called. So **an edited report is a new one,** even if only its line endings changed, and its runs count again.
- **Reading a report again adds nothing to a test that has it,** even after a rename, and restores nothing. While its batch counts on one platform, the test can't get it on another. To correct the platform, strike the batch out and read the report again. If you then restore the first batch, both count, each on its own platform.
- **If two volunteers read one report, a merge counts it once. If they named different platforms, both batches stay,** since the page can't know who's right. Strike out the wrong one.
- **A batch that an older page saved stays as it is,** though that page took expected failures for skips and ignored `status`. Reading its report again adds nothing, so strike the batch out and log the true figures in the form.
- **If one volunteer read a report with that page and another with this one, a merge keeps both batches.** Where their figures differ, the newer reading counts, and the older is marked "Counted already". Strike out both to be rid of the runs. If the report never ran the test at all, there's no newer batch, so the older one counts until it's struck out.
- **A batch is known by its report, its platform and the name that its test had when it was read.** So if two volunteers call one test by two names that a report both runs, a merge keeps the runs of each name. And if you rename a test, add another under its old name and read the same report for both, the two share an entry, so a merge may take them for one test.

## Renaming a platform

- **Every batch on record is renamed,** even one that's struck out or is an example's. Afterwards all is as if its runs had been logged under the new name. Runs that arrive later under the old name are a platform of their own.
- **Spaces around the name are dropped, and a blank one is refused.** Changing only its capitals respells it. If another platform has that name, capitals aside, the two become one, spelled as that other is. That can't be undone, so Enter doesn't save it, and only moves to Save.
- **The preview lists a test if its stage changes, or the clean runs that it needs,** in all or still to go.
- **A rename is in your download, but a merge never moves a batch of yours,** since the page can't know whose name is right. New batches arrive on the platform that the file gives them, in your spelling if you have one.
- **If the file has a batch of yours on another platform, capitals aside, the merge's report warns** that verdicts may be wrong until the names agree. It names each such pair of platforms once, whichever way round, even for a batch that's struck out or is an example's.
- **A report still counts once for a test on a platform.** If it was read under two names that are now one, both batches stay on record, and one is marked "Counted already". That one counts if you strike out the other, so strike out both to be rid of the runs. Two such batches are known by having the same report, time and figures, or figures that an older page could have read more kindly, so that goes for two names of one test as well, if they were read on different platforms.

## Limits that can mislead you

Reviews found these, and the owner has accepted them. [REVIEWS.md](REVIEWS.md) has the steps for each, along with findings that have since been fixed.

- **A report that spans a fix is all dated before it.** So a failure in a later suite is no relapse, and can even make the test probably fixed.
- **A relapsed test's card may show no failure,** if 16 clean items have come since.
- **Striking out a batch can change nothing,** if one that was "Counted already" then counts in its place.
- **An entry that's struck out still pairs two tests in a merge.** So if you once read a report under the wrong test's name, that test's runs in someone's file can prove your fix, with no warning.
- **A test whose name was corrected can't get its failure from a report that it read before,** even once the wrong batch is struck out.
- **If two volunteers each strike out one mistake and log it again, a merge counts its runs twice.**
- **A test that's ticked in one failing report has failed 1 of 1,** so its fix is believed after 5 clean runs. Read the earlier reports again to give it its passes.
- **In the hour that repeats when clocks go back, a typed time is always the first.** So runs from just before a fix can count toward it.

## The rules, and what's proved

A proof says what a call returns, and not that it can't panic. Overflow and indexes are checked at run time, and so are a batch's limits when a file or the saved diary is read.

### The brief's rules

These are proved for every test. "Before" and "new" go by an entry's date, and a batch that's marked "Counted already" is left out. The first four are in [promises.stet](site/src/promises.stet).

- **Runs made before a fix never count toward proving it.** They add nothing to its streak, and adding clean ones never makes a test probably fixed. The form never dates clean runs ahead of the clock.
- **Passes on a platform where the test never failed are no evidence.** Adding them never changes whether it's probably fixed.
- **One new failure resets the streak to zero** on every platform, and is a relapse if there's been a fix. A failure or a fix that's logged as just now is never dated before the entries that count.
- A test that's probably fixed has passed, since every fix and every failure, on each platform where it ever failed.
- **Earlier attempts stay on record.** Only deleting a test removes an entry. Nothing changes what an entry says, except that your own rename can move a batch to another platform. Only your own correction or a merge strikes one out or restores it.
- Adding, renaming or deleting a test, or logging in it, leaves the other tests just as they were. Striking out changes only the entry that was named.
- A test is probably fixed exactly when it has failed, a fix is later than every failure, and the chance by luck is below the bar on each platform where it failed.

### The figures

See [figure_promises.stet](site/src/figure_promises.stet), [verdict.stet](site/src/verdict.stet) and [odds_promises.stet](site/src/odds_promises.stet). These proofs stop at the numbers. Wording and drawing them is only tested.

- The clean streak is the runs in clean batches since every fix and failure, on platforms where the test has failed, each counted once. The record has every entry in order of time, and marks just those as in the streak.
- The runs that a platform is said to need are enough to bring its chance below the bar, and one fewer isn't. The forecast for a fix that's still to come is what that fix is asked for, if it's the next entry.
- The runs still to go are the sum of what each platform that failed still lacks. While a fix is holding, they're zero exactly when it's believed.
- The chance by luck is the highest among the platforms where the test has failed.
- That chance is never below what Laplace's rule of succession gives. It's above by at most a billionth for each failure, and one more.

### The form

See [entry_input.stet](site/src/entry_input.stet). These proofs start from the fields' values. Reading those from the screen is only tested.

- **No batch is saved from the form unless its volunteer has said when it began.** That the form opens with neither answer chosen is only tested.
- A form is accepted exactly when it's complete and within the limits. Its entry has the runs, failures and minute that were typed, so a typed failure is always a failure.
- A typed time ties with the entries that are already on record in its minute. A failure goes after them, and clean runs before. A fix goes after them, unless one is a failure.
- Its platform is the one typed, in the diary's spelling if it has one.

### Reports

See [intake_spec.stet](site/src/intake_spec.stet), [intake_promises.stet](site/src/intake_promises.stet) and [junit.stet](site/src/junit.stet). These proofs start once the XML has been read. Finding each `testcase` and timestamp, and finding the marks that say a case failed or didn't run, is only tested. So is that an entry's id tells different reports, tests and platforms apart, which rests on SHA-256, and that an older page's reading of a report merges with this one's and gives way to it.

- **A case that was found to be marked as failed or not run is never a pass, and a failed one is never saved as clean.** A test's passes are its cases that have no such mark, and its failures are those that failed, as expected or not, and their reruns. Its batch has just those figures.
- **A test gains a report's batch exactly when it has a run there, and has no batch of that report that counts or is on that platform.** It gains nothing else, the batch's id is new to it, and its other entries stay as they were. So reading the same reports again on that platform adds nothing, and restores nothing.
- **Two volunteers who read one text with this page, for one test's name and one platform, make copies of one entry,** whatever their files' names and their clocks. A merge adds no copy to a test that has one. That it pairs the right tests is under Merging.
- A report began at its earliest timestamp. A clean batch that began before a fix, or in its minute, adds nothing to the streak. A batch with a failure is dated exactly when its report began, even if the failure was in a later suite. No report that's accepted began before 2000, or in the future.
- The tests that are added are just the ticked ones that the diary lacks.

### Renaming

See [diary.stet](site/src/diary.stet), [renaming_promises.stet](site/src/renaming_promises.stet) and [counting_promises.stet](site/src/counting_promises.stet).

- **A test with no batch on the renamed platform is left just as it was.** In the others, each batch on it gets the new name, or the other platform's spelling of that, even if it's struck out. Their entries are otherwise the same, and none is added.
- **A name that no other platform has changes no test's stage,** nor its tallies and streak on any platform where it failed. That the totals, the other platforms' figures and the wording follow is only tested.
- **An older copy of a batch is no conflict in a merge,** however many renames ago it was made.
- **If two volunteers read one report for one test's name, and one's platform is renamed to the other's, only one of the two batches counts.** A batch is left out only while another counts that has the same report, platform, time and figures, so no failure is lost that way. If the test has a batch that an older page would have read differently, the one that counts may instead have more failures or fewer passes, and still no failure is lost or moved in time. Longer chains of reading, renaming and merging are only tested.

### Merging

See [merge_promises.stet](site/src/merge_promises.stet) and [merge_spec.stet](site/src/merge_spec.stet). These proofs start once the file has been read. The first three suppose that no two of your tests share an id or a name. Every method is proved to keep that so, given a new id for a new test, but the saved diary isn't checked for it as it loads.

- **A failure in the file counts in your diary,** or is counted already, unless either of you has struck it out. If the story has fixes and none is later, that's a relapse. The examples' made-up entries keep your own dates, so their relapses aren't covered.
- **A failure of yours still counts,** or is counted already, unless the file has struck it out.
- **A merge never moves a batch of yours to another platform,** and a new batch is on one that the file gives it, capitals aside. The warning about platforms whose names differ is only tested.
- Each story gains the entries of the file's matching stories, each once, and no others. An entry is struck out or restored only to match a copy that's been corrected more often.
- A story is matched by its id, or else by a shared entry, or else by its name. Your tests' names and your bar for luck stay. An example is matched only by its id, so it's never paired with a real test.
- The other tests that may have missed a file's entries are all found, and no more: they're your real tests that share a name or an entry with the file's, and aren't the one that it's matched with. A warning is written for each, wherever the entries went. Its wording, and that the report shows it, is only tested.
- A merge is refused, and changes nothing, exactly when the file uses an id for two different entries, or for one that differs from yours. Notes, authors and the examples' dates aren't compared, and platforms are compared as they were first logged.

### The page

See [app.stet](site/src/app.stet) and [diary_file.stet](site/src/diary_file.stet). These hold of every button and form, but don't stop new code in `saved.stet` from replacing the whole diary.

- A test is removed only after a yes.
- Apart from a merge, only the record's button strikes an entry out, and only the dialog with the preview renames a platform. Reports are saved only from their preview too.
- What's logged has passed the form's checks, and what's merged has passed a file's. A diary file that can be read passes, unless two of its tests share an id or an entry that counts is over an hour ahead.
- Every verdict on a saved test leaves out the batches that are counted already. That the form's preview does too is only tested.

### Only tested

- Failure rates and their 95% Wilson ranges, and what's said to have become of each attempt.
- That the bars for luck are 10%, 5% and 1%, and that spellings which differ only in capitals count as one platform.
- That a button or a form acts on the right test and entry, and which tests and entries are the examples'.
- That a download reads back the same, and that a file which the page wrote isn't refused for its ids.
- Saving, the download of an unreadable diary, two tabs at once, and all that the page says and draws, including the previews and a merge's report.
- Which files are refused as reports, and why.
- Which batches are folded together, and a fold's totals. That each fix, each failure that counts and each struck entry has an item to itself is proved, in [folding.stet](site/src/folding.stet). No verdict is worked out from folds.

The arithmetic takes runs to be independent, and entries to be dated truly. Nothing checks that.

## Other rules that you'll notice

- A new fix starts the streak over. The passes in a batch that has a failure aren't in any streak.
- A tie in time goes against the fix: clean runs count as before it, and failures as after it.
- If a fix or a failure came from a clock that runs fast, your clean runs count as before it until your clock catches up.
- After a relapse, a streak has to beat both the platform's overall rate and its rate since the fix that failed there.
- A chance is shown cut to a tenth of a percent, so that it reads as below the bar exactly when it is.
- An entry can't be edited. Strike it out and log it again. It stays in sight, counts for nothing and can be restored.
- The timeline, a card's row of dots and the record fold four or more clean batches on one platform into one item, if no fix or failure of that test comes between them. The item stands where its latest batch would, and opens in the record. An entry that's struck out is never folded, and doesn't split a fold. Batches that are counted already show only in the record, and fold apart from the others. A card shows the latest 16 items.
- A batch has 1 to 1,000,000 runs. A time in the future is refused, and so is a file with an entry more than an hour ahead, until that's struck out.
- A merge brings back a test that you deleted, if the file has it. A test that has a name of yours but doesn't match arrives as "name (2)". That happens if either is an example, or if the file also has your test under another name. If yours is a real test, the report warns of it.
- If a save fails, the change stays in that tab and can still be downloaded. Every screen says so, and the browser asks before you leave. The next save tries again, unless another tab has saved meanwhile.
- If the saved diary can't be read, every screen says so, and offers to download its text exactly as it's stored, to be mended and merged back. That changes nothing. The next save ends the offer, and keeps the text aside in the browser's storage, where only the developer tools reach it.
- A form that's half filled in is lost at a reload, and so is a preview of reports.
- A merge keeps your bar for luck, so a backup doesn't restore it. If the file's bar differs, the report gives both and says where to change yours.
- If two tabs save within a few milliseconds of each other, the browser may lose one change.

## The code

In site/src, the rules are in `odds`, `story`, `evidence`, `counting`, `verdict`, `diary`, `matching`, `junit` and `intake`, and are proved against `odds_spec`, `evidence_spec`, `merge_spec` and `intake_spec`. The files whose names end in `promises` say what follows for a volunteer. `saved` holds the state, and the views start from `app`.

The page uses Stet's look, data_table, uploads, icons, dialog, menus, combobox, toasts and tooltips. A platform to rename is picked from a plain select, since it has to be one that exists. The page leaves out tree_view, since a fold is one level of the record's own rows, tabs, since a story reads best as one page, shortcuts, since it has few commands, and extra/undo, since a mistake should stay on record. Stet has no part for charts here, so those are drawn by hand, and no XML reader, so `xml_tags` is one.
