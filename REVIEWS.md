# Reviews

## 8 January 2027, at 4dde36c

Two bugs, both in merging a diary in which a platform was renamed. Everything here was seen in Chromium.

Each case starts from `linalg.test_svd`, with 5 failures in 100 runs on Windows on 1 December 2026, a fix on 5 December and a bar of 5%. Ann and Bob each have that diary, in their own browsers.

### Bug 1. Merging a plain rename splits a platform, and an unproven fix becomes "Probably fixed"

**Input**

1. Ann logs 500 clean runs on Windows on 3 December, before the fix. Bob logs 70 on Windows on 6 December.
2. Ann merges Bob's download. The fix is on trial, with 318 to go and a chance by luck of 51.4%.
3. Bob renames "Windows" to "Windows 11", a name that neither diary has. Ann merges his new download.

**Right answer:** still on trial, with 318 to go. No run was added, and every run was made on one platform. TICKET.md says that renaming a platform to a name that no other has must change no figure and no stage. README.md says that unshared batches keep the old name, but not that a verdict can change by it.

**What it did:** Ann's test is **probably fixed**, at 3.9%. Her 500 runs are on "Windows", marked "Never failed here", and the failures are on "Windows 11". The report says only "0 new tests and 0 new entries. It renamed “Windows” to “Windows 11” in 2 batches of yours." It doesn't say that the platform is now two, or that a stage changed.

It goes the other way too. From the start, Ann logs 70 clean runs on Windows on 6 December, so it's probably fixed. Bob renames "Windows" to "Windows 11", and Ann merges his download. Her streak falls from 70 to 0, with 64 to go.

### Bug 2. A merge undoes a rename that made two platforms one

**Input**

1. Ann logs 40 clean runs on "win64" on 6 December, and 30 on Windows on 7 December. Bob gets them by merging her download.
2. Ann renames "win64" to "Windows". Bob cures the same split the other way, and renames "Windows" to "win64". Each now has one platform, and the test is probably fixed with a streak of 70.
3. Ann merges Bob's download.

**Right answer:** one platform, a streak of 70, and probably fixed, as both diaries said. README.md says that a merge never undoes a rename of yours, and TICKET.md that the two become one and that this can't be undone.

**What it did:** Ann has two platforms again, with their names swapped. The failures and the 30 are on "win64", and the 40 are on "Windows" as no evidence. The fix is **on trial, with a streak of 30 and 34 to go**. When Bob merges her download, his diary splits in the same way. Ann's also splits if Bob renamed "Windows" to "Windows 11" in step 2.

### For the owner to decide

Each of these follows README.md, and each could mislead a volunteer.

1. **A failure from after the fix can make a test probably fixed.** With 60 clean runs on 6 December, there are 4 to go. Read one file that joins two nights' suites: a pass on 4 December and a failure on 8 December. Both are dated 4 December, as a report's earliest timestamp, so the test is probably fixed and hasn't relapsed. Should a report that spans a fix bring a warning?
2. **A merge can make two of your platforms one, with no preview.** Ann has 70 clean runs on "Windows 11" on 6 December, which are no evidence. Bob, who has no such platform and so gets no warning, renames "Windows" to "Windows 11". Ann merges his download, and it's probably fixed. The report names the rename, but not that two became one. Should it ask first?
3. **A test that never ran counts as a pass, unless it holds `skipped`.** A report with 64 of `<testcase classname="linalg" name="test_svd" status="disabled">` made the test probably fixed. Does your CI mark tests that way?
4. **A relapsed test's dots can still show no failure.** Take the ticket's case 7 on six platforms, with the second failure on night 117. The card's 16 dots are all clean, with no failure and no fix. Should those always show?
5. **Striking out a batch can change nothing.** If a report was read as "win64" and as "Windows", and those are now one, striking out the batch that's in the streak makes its "Counted already" twin count. A report of 70 clean runs left the test probably fixed. Should one strike cover both?

A report whose line endings changed also counts again, and made a test probably fixed. The owner has accepted that limit already.

### Tried, and found sound

- 60 random tests with ties and struck entries, before and after two platforms became one. Each stage, streak, chance and count of runs to go matched a separate model in exact fractions.
- Platform names with dots, commas, markup and emoji, `__proto__`, and one of only a zero-width space, which is refused.
- In the form, "1,000", fractions, which are refused, and a million runs.
- Reports with a byte-order mark, `<failure/>` inside CDATA or a comment, odd timestamps, and the same file twice.
- A rename while storage is full, a failed save followed by another tab's save, and a download that's cut short.
- 250 nights of 30 tests on 3 platforms (4.7 MB), downloaded, renamed, merged with the older download and reloaded, in 13 s all told.

## 8 January 2027, a second review, at 70cd9b5

One more bug. Bugs 1 and 2 are still open, since the code hasn't changed. This review left platform renames alone, and looked at renamed tests, corrections, time zones, real keys and clicks, and crashes. Everything here was seen in Chromium, in the released site.

Unless it says otherwise, each case starts from the same test as above, with 64 clean runs to go.

### Bug 3. A merge files a failure under "name (2)" with no warning, and the test stays "Probably fixed"

**Input**

1. Ann's test is called `test_svd`. She logs 70 clean runs on Windows on 6 December, so it's probably fixed. Bob merges her download.
2. Bob reads a report for Windows from 8 December, in which `linalg.test_svd` failed. He ticks it, which adds it as a second test.
3. Ann renames her test to `linalg.test_svd`, as she must for reports to match it. Then she merges Bob's download.

**Right answer:** her `linalg.test_svd` relapses, or else the merge's report warns that it may have missed a failure. README.md says that the report warns when a file's test has the name of a real test of yours that didn't get its entries. It gives two reasons for a test to arrive as "name (2)", and neither holds: there's no example, and Bob renamed nothing.

**What it did:** `linalg.test_svd` is **still probably fixed**, and the failure is in a new suspect, `linalg.test_svd (2)`. The report says only "was merged, and had 1 new test and 1 new entry." The warning comes only if she merges the same file a second time.

### For the owner to decide

Each of these follows README.md, and each showed a test as probably fixed when it shouldn't be believed. They're numbered on from the first review's.

6. **A test that's marked `xfail` never fails.** pytest writes an expected failure as `<skipped type="pytest.xfail"/>`, and an unexpected pass as a plain pass. A report from 8 December with 64 passes and 6 of those was read as 64 clean runs. Do you mark flaky tests that way? If so, should those count as failures?
7. **A merge can prove a fix with another test's runs.** Ann names her test `linalg.test_svd[float64]` by mistake, and reads a report. She renames it to `[float32]` and strikes that batch out. Bob has read the same report for his real `[float64]`, and logs 70 clean runs of it on 7 December. When Ann merges his download, her `[float32]` gets those 70, with no warning. The limit on renamed tests that you accepted has both tests in one diary, and this needs only one in each. Should an entry that's struck out still pair two tests with different names?
8. **A test whose name was corrected can't get a failure from a report that it read before.** Take a probably fixed test that's misnamed in the same way, and a report in which `[float64]` passed and `[float32]` failed. After the rename, the report is "already counted". With the wrong batch struck out, it's "still struck out". Neither preview shows the failure. Should it?
9. **Two volunteers who correct one mistake double its runs.** Both diaries have 40 clean runs from 6 December, logged on Linux by mistake. Each strikes them out and logs them again on Windows, as README.md says to, and has 24 to go. After a merge the streak is 80. Should a merge point out batches with the same time, platform and figures?
10. **A test that's ticked in a report is believed after 5 runs.** In an empty diary, read 29 clean nights, and then a night that failed, and tick the test. It has failed 1 of 1, so a fix and 5 clean nights are enough. Reading the 29 again puts it back on trial, with 101 to go. Should the page suggest reading the earlier reports again?
11. **In the hour that repeats when clocks go back, a typed time is always the first.** In New York, with the failures on 20 October, a fix lands at the second 1:30 on 1 November 2026. A report of 64 passes that began at the first 1:45, before the fix, counts toward it. Should that tie go against the fix too?

### Tried, and found sound

- Save by a double click, a double Enter or a held Enter, also with 22,500 entries and a slowed processor. Each logged one batch.
- Dates typed key by key, a two-digit year, and numbers such as "1.000", "1e2" and "0,1", in New York and with some of them in a German browser. Neither Tab nor Enter swaps a half-typed platform for a suggestion.
- Timestamps with microseconds, a leap second or the year 1, read in two time zones and then merged. Each report counted once.
- A report inside another's CDATA, nested suites, two reports in one file, UTF-16 and Latin-1, and a diary and a report given in each other's place.
- A browser killed just after a failure was saved, a failure or a deletion in another tab while a form was open, and an unreadable diary of 4 MB, which a save didn't overwrite.
- Removing tests while on the table's second page, ticking among 300 long names, and a screen 360 pixels wide.
- A report of 60,000 cases, and 2,000 reports at once, each read in about 2 s or less. With 4,000 batches on record already, typing the platform for those 2,000 took about a second a key.
