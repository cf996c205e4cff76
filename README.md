# Flaky Test Diary

A flaky test fails only now and then, so a few passes after a fix prove very little. This web page is a diary for such tests. You log how often a test ran and failed on each platform, and the page tells you how many clean runs a fix needs before it deserves to be believed. It has no server, so the diary stays in your browser.

The page is written in Stet, whose pages are experimental.

    stet run --watch    # serves it on this computer, and needs Node 22.15 or later
    stet test           # some of the page's tests need Chromium
    stet prove
    stet release        # writes the site to site/dist

## An example

The page opens with some made-up tests, which you can remove. Follow these steps to take a real one from suspect to probably fixed. Each form says what will change before you press **Save**.

1. Choose **Add a test**, and call it `linalg.test_svd`.
2. Choose **Log runs**. Give Windows as the platform, with 100 runs and 5 failures, and say that they began **Just now**.
3. Choose **Record a fix**, and type "Seed the random matrix".
4. Log 40 runs on Windows with 0 failures, again from just now.
5. Log 24 more in the same way.

| After step | Stage | The page says | Failure rate | Clean streak | Chance by luck |
|-|-|-|-|-|-|
| 1 | Suspect | No failure on record yet | | | |
| 2 | Suspect | A fix will need 64 clean runs | 5% | 0 | 100% |
| 3 | Fix on trial | 64 more clean runs to go | 5% | 0 | 100% |
| 4 | Fix on trial | 24 more clean runs to go | 5% | 40 | 12.9% |
| 5 | Probably fixed | This fix deserves to be believed | 5% | 64 | 4.9% |

The chance by luck is how often a fix that did nothing would get such a streak. It has to fall below the *bar*, which is 5% at first. One more failure would now make the test "Relapsed".

To tell others, open the **⋯** menu and choose **Copy a summary**. You can paste this into an issue:

    `linalg.test_svd`: **Probably fixed**

    This fix deserves to be believed. On every platform where it failed, an unfixed test would get a streak this long less than 5% of the time. One failure would reopen the story.

    - Windows: 5 of 100 failed. The clean streak is 64 (4.9% by luck).

    1. Seed the random matrix: Probably worked.

The page can do four other things:

- **How it decides** explains the arithmetic, and sets the bar at 10%, 5% or 1%.
- **Read reports** takes CI's JUnit XML files in place of the form. You give one platform for them all, and only their runs are kept.
- **Rename a platform** changes its name in every test, or makes two platforms one.
- **Share** downloads the diary, or merges in another volunteer's download.

## The rules, and what's proved

Each rule is listed as proved or as only tested. The proofs stop at values, so all that the page says and draws is only tested, as are the three choices of bar, which tests are the made-up examples, and that a button acts on the right test and entry. A proof doesn't rule out a panic. Overflow, indexes and the limits of a batch that's loaded are checked at run time.

A *batch* is some runs on one platform, and it's *clean* if none failed. An *entry* is a batch or a fix. An entry can't be edited, but you can *strike it out*, and it then stays in sight and counts for nothing until it's restored.

### Verdicts

Proved:

- A test is probably fixed exactly when it has failed, a fix is later than every failure, and the chance by luck is below the bar on each platform where it failed. It has then passed on each of those since the fix.
- The streak is the runs in clean batches since every fix and failure, on the platforms where the test has failed. The record has every entry in order of time, and marks just those batches as in the streak.
- Clean runs from before a fix never help to prove it, and passes where the test never failed never change whether it's believed.
- A new failure resets the streak to zero on every platform, and is a relapse if there's been a fix.
- Entries go by when they happened, and not by when they were logged. In a tie, clean runs count as before a fix, and failures as after it.
- The chance shown is the highest among the platforms where the test failed. On each, it's the higher of two: by the overall rate, and by the rate since the last fix that failed there. It's never below what Laplace's rule of succession gives, and is above by at most a billionth for each failure, and one more.
- A platform needs the fewest runs that bring its chance below the bar, and the runs to go are the sum of what each still lacks. A forecast is what a fix is asked for if it's the next entry.
- Only deleting a test removes an entry, and that takes a yes. Only the record's button or a merge strikes one out or restores it. Nothing else about it changes, unless you rename its platform.
- Adding, renaming or deleting a test, or logging in it, leaves the other tests as they were. Striking out changes only the entry that was named.

Only tested:

- The page gives failure rates with their 95% Wilson ranges, and says what became of each fix. It points out a test that has gone quiet without one.
- A chance is cut to a tenth of a percent, so that it reads as below the bar exactly when it is.
- The timeline, the record and a card's dots fold four or more clean batches on a platform into one item, if no fix or failure comes between them. The item stands where its latest batch would, and opens in the record. A struck entry doesn't split a fold. It is proved that each fix, failure that counts and struck entry has an item to itself.

### The form

Proved, once the fields have been read:

- A form is accepted exactly when it's complete, has 1 to 1,000,000 runs and no more failures than runs, and isn't dated in the future. Its entry has what was typed, in the diary's spelling of the platform. Nothing is logged without these checks.
- A batch has to say when it began. A fix landed just now unless you say otherwise.
- Clean runs from just now are dated by your clock. A failure or a fix from just now is never dated before an entry that counts.
- A typed time has no seconds. Among the entries that count in its minute, a failure goes last and clean runs go first. A fix goes last, unless one of them is a failure.

Only tested:

- The form never guesses or remembers when a batch began, and previews nothing until you say. It shows the latest fix that counts beside the question.
- Platforms whose names differ only in capitals are one platform.

### Reading reports

Proved, once the XML has been read:

- A case that's marked as failed or not run is never a pass, and a batch has just the passes and failures that were found. Finding the marks is only tested.
- A test, even an example, gains one batch exactly when the report ran a test of its exact name, and it has no batch of that report that counts or is on that platform. So reading a report again adds nothing and restores nothing, even after a rename. To correct its platform, strike the batch out and read it again.
- A report began at its earliest timestamp. It's refused if that's in the future, or before 2000 in UTC, which must be a placeholder. A batch that failed has that exact time. A clean one is dated by its minute, so it never counts toward a fix from that minute.
- Two volunteers who read one text for the same name and platform make the same entry, whatever their clocks and their files' names, so a merge counts it once.
- Reports are saved only from their preview, and the tests that are added are just those that you tick.

Only tested:

- Each `testcase` is one run of the test `classname.name`, or of `name` if the `classname` is missing or empty. A blank name is ignored. The file's name becomes the batch's note.
- A case failed if it holds `failure` or `error`, or its `status` is `fail`, `failed` or `error`, capitals aside. An expected failure failed too. That's `<skipped type="pytest.xfail"/>`, unless its `message` begins with `[NOTRUN]`.
- Otherwise a case is no run if it holds `skipped`, or its `status` is `disabled`, `notrun` or `skipped`. Each `flakyFailure`, `flakyError`, `rerunFailure` or `rerunError` is one more failed run, even in a skipped case.
- An unknown test is offered for ticking only if it had a failure that wasn't expected.
- Only a `testsuite`'s `timestamp` is read. It needs seconds, as in `2026-12-06T02:00:00`, and is UTC if it has no zone.
- A file is refused whole if it isn't UTF-8, is malformed, uses an entity from a `DOCTYPE`, or isn't a `testsuites` or a `testsuite`. So is one with no timestamp or an unreadable one, or with more runs of a test than a batch can hold. The other files still go in.
- A batch's id, which rests on SHA-256, tells apart the report's text, the platform and the name that the test had when it was read.

### Renaming a platform

Proved:

- Every batch on the platform is renamed, even one that's struck out or is an example's, and nothing else changes. Only the dialog with the preview does this.
- If another platform has the new name, capitals aside, the two become one, spelled as that other is.
- A name that no other platform has changes no test's stage, nor its figures on a platform where it failed.

Only tested:

- Afterwards all is as if the runs had been logged under the new name. Runs that arrive later under the old name are a platform of their own.
- Spaces around the name are dropped, and a blank one is refused. Changing only its capitals respells it.
- The preview lists each test whose stage changes, or whose runs needed do, in all or still to go. Making two platforms one can't be undone, so Enter then only moves to Save.

### A report that's on record twice

An *older page* is an earlier version of this one, which took expected failures for skips and ignored `status`. Diaries still hold its batches.

A test can have two batches of one report on a platform. Both stay on record, and one is marked "Counted already", for either of two reasons. It may be the other's twin, with the same time and figures, because they were read for two platforms that are now one. Or it may be an older page's kinder reading, which gives way to this page's. Strike out both to be rid of the runs, since otherwise one counts in the other's place.

Proved:

- If two volunteers read a report for one test's name, and one's platform is renamed to the other's, only one of the batches counts. Every verdict on a saved test leaves out the other.
- A batch is left out only while another counts that has the same report and platform, all its failures at their time, and no more passes. The two are equal, unless the test has a batch that an older page would have read differently.

Only tested:

- An older page's reading merges with this page's and gives way to it, and a report still counts once after longer chains of reading, renaming and merging.
- The form's preview leaves out a batch that's counted already. Only the record shows it, and folds it apart from the others.

### Merging

Proved, once the file has been read. The first three suppose that no two of your tests share an id or a name. Every change keeps that so, given a new id for a new test, but the saved diary isn't checked for it as it loads.

- Each test gains the entries of the file's matching tests, each once, and no others. Of two copies of an entry, the one that's been struck out or restored more often wins, though it may not be the later one. So a file can strike out a failure of yours without asking.
- A failure in either diary counts afterwards, or is counted already, unless that rule strikes it out. If there's a fix and none is later, it's a relapse. That leaves out the examples' made-up entries, which keep your own dates.
- A merge never moves a batch of yours to another platform. A new batch arrives on the platform that the file gives it, capitals aside.
- A file's test goes into just one of yours, matched by its id, or else by a shared entry, or else by its name. An example is matched only by its id. Your tests' names and your bar stay, so a backup doesn't restore those.
- A warning is written for each other real test of yours that shares a name or an entry with the file's, since it may have missed a failure.
- A file is refused, and changes nothing, exactly when two of its tests share an id, an entry that counts is over an hour ahead, or an entry's id stands for two different things, in the file or between it and your diary. Notes, authors, the examples' dates and renames make no difference, so a copy from before a rename is no conflict.

Only tested:

- The merge's message names each entry of yours that it struck out or restored, and gives both bars if they differ. A warning about a test says which other got the entries. If the file has a batch of yours on another platform, even a struck one or an example's, the message names each such pair of platforms once, and warns that verdicts may be wrong until the names agree.
- New batches take your spelling of their platform, and a test that you deleted comes back.
- A test that has a name of yours but doesn't match arrives as "name (2)". That happens if either is an example, or if the file also has your test under another name.
- A download reads back the same, with your renames, and is never refused for its ids.

### Saving

These are only tested, and no proof stops new code in `saved.stet` from replacing the whole diary.

- Tabs that are open together share one diary.
- If a save fails, the change stays in that tab and can still be downloaded. Every screen says so, and the browser asks before you leave. The next save tries again, unless another tab has saved meanwhile.
- If the saved diary can't be read, every screen says so, and offers its exact text to download, mend and merge back. The next save ends the offer, and keeps the text aside where only the browser's developer tools reach it.

## Limits that can mislead you

The arithmetic takes runs to be independent, and nothing checks that.

**Dates are taken as true.**

- Failures from before a fix set the rate that it has to beat. So logging one late can make a test probably fixed with no new run, though the form says so first.
- A report that spans a fix is all dated before it. So a failure in a later suite is no relapse, and helps the fix in that same way. So does a failure with a placeholder date after 1999.
- Clocks differ. A file's runs from just before your fix can count toward it, and your failure from just after its fix can seem to be before it. The same goes for a typed minute and an entry in it that's merged later. After a fix or a failure from a fast clock, your clean runs count as before it until your clock catches up.
- In the hour that repeats when clocks go back, a typed time is always the first of the two. So runs from just before a fix can count toward it.

**Runs can count twice, or be missed.**

- A report that's been edited is a new one, even if only its line endings changed.
- If a report was read for two platforms, by two volunteers or because you restored the first batch, it counts on each. Strike out the wrong one.
- If two volunteers each strike out one mistake and log it again, a merge has both of the new batches.
- Reading a report again doesn't correct an older page's batch. Strike it out, and log the true figures in the form. Nor does a merge correct it if all the test's cases were disabled, since this page then makes no batch.
- A test that you tick in one failing report has failed 1 of 1, so its fix is believed after 5 clean runs. Read the earlier reports again to give it its passes.

**Renaming a test can confuse it with another.**

- If you read a report while a test had the wrong name, it can't get its own runs from that report on that platform, even once you've corrected the name and struck the batch out.
- That struck batch still pairs tests in a merge. So someone's runs of the test that really has the name can prove your fix, with no warning.
- If two volunteers call one test by two names that a report both runs, a merge keeps the runs of each. But if they read it for two platforms that become one, those batches can be taken for one reading.
- If you rename a test, add another under its old name and read one report for both, they share an entry. A merge may then take them for one test, and even your own backup brings a warning.

**The page has its own limits.**

- A card shows only its latest 16 items, so a relapsed test's card may show no failure.
- A browser has room for about 5 MB, which is some 250 nights of 30 tests on 3 platforms. Renaming one of the three takes about 3% more.
- A reload loses a form or a preview that's open. If two tabs save within a few milliseconds of each other, the browser may lose one change.

## The code

It's all in site/src, where each module has its tests beside it. The files whose names end in `helpers.tests` have what the tests share.

| Subject | Rules | What they're proved against |
|-|-|-|
| The record | `story`, `diary`, `platform_name` | `sameness_spec`, `renaming_promises` |
| Verdicts | `odds`, `evidence`, `verdict` | `odds_spec`, `evidence_spec`, `promises`, `odds_promises`, `figure_promises` |
| The form | `entry_input` | its own claims |
| Reports | `junit`, `intake`, `batch_id`, `counting` | `intake_spec`, `intake_promises`, `counting_promises` |
| Merging | `diary_file`, `matching`, `diary`, `merge_message` | `merge_spec`, `merge_promises` |

`saved` holds the state. The views start from `app`, which also has the claims about which button may do what.

The page uses Stet's look, data_table, uploads, icons, dialog, menus, combobox, toasts and tooltips. A platform to rename is picked from a plain select, since it has to be one that exists. The page leaves out tree_view, since a fold is one level of the record's own rows, tabs, since a story reads best as one page, shortcuts, since it has few commands, and extra/undo, since a mistake should stay on record. Stet has no part for charts here, so those are drawn by hand, and no XML reader, so `xml_tags` is one.
