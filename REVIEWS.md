# Reviews

## 8 January 2027, at 4dde36c

Two bugs, both in merging a diary in which a platform was renamed. Everything here was seen in Chromium.

Each case starts from `linalg.test_svd`, with 5 failures in 100 runs on Windows on 1 December 2026, a fix on 5 December and a bar of 5%. Ann and Bob each have that diary, in their own browsers.

### Bug 1. Merging a plain rename splits a platform, and an unproven fix becomes "Probably fixed"

**Input**

1. Ann logs 500 clean runs on Windows on 3 December, before the fix. Bob logs 70 on Windows on 6 December.
2. Ann merges Bob's download. The fix is on trial, with 318 to go and a chance by luck of 51.4%.
3. Bob renames "Windows" to "Windows 11", a name that neither diary has. Ann merges his new download.

**Right answer:** still on trial, with 318 to go. No run was added, and every run was made on one platform. TICKET.md says that renaming a platform to a name that no other has must change no figure and no stage. README.md says that unshared batches keep the old name, but not that a verdict can change by it.

**What it did:** Ann's test is **probably fixed**, at 3.9%. Her 500 runs are on "Windows", marked "Never failed here", and the failures are on "Windows 11". The report says only "0 new tests and 0 new entries. It renamed “Windows” to “Windows 11” in 2 batches of yours." It doesn't say that the platform is now two, or that a stage changed.

It goes the other way too. From the start, Ann logs 70 clean runs on Windows on 6 December, so it's probably fixed. Bob renames "Windows" to "Windows 11", and Ann merges his download. Her streak falls from 70 to 0, with 64 to go.

### Bug 2. A merge undoes a rename that made two platforms one

**Input**

1. Ann logs 40 clean runs on "win64" on 6 December, and 30 on Windows on 7 December. Bob gets them by merging her download.
2. Ann renames "win64" to "Windows". Bob cures the same split the other way, and renames "Windows" to "win64". Each now has one platform, and the test is probably fixed with a streak of 70.
3. Ann merges Bob's download.

**Right answer:** one platform, a streak of 70, and probably fixed, as both diaries said. README.md says that a merge never undoes a rename of yours, and TICKET.md that the two become one and that this can't be undone.

**What it did:** Ann has two platforms again, with their names swapped. The failures and the 30 are on "win64", and the 40 are on "Windows" as no evidence. The fix is **on trial, with a streak of 30 and 34 to go**. When Bob merges her download, his diary splits in the same way. Ann's also splits if Bob renamed "Windows" to "Windows 11" in step 2.

### For the owner to decide

Each of these follows README.md, and each could mislead a volunteer.

1. **A failure from after the fix can make a test probably fixed.** With 60 clean runs on 6 December, there are 4 to go. Read one file that joins two nights' suites: a pass on 4 December and a failure on 8 December. Both are dated 4 December, as a report's earliest timestamp, so the test is probably fixed and hasn't relapsed. Should a report that spans a fix bring a warning?
2. **A merge can make two of your platforms one, with no preview.** Ann has 70 clean runs on "Windows 11" on 6 December, which are no evidence. Bob, who has no such platform and so gets no warning, renames "Windows" to "Windows 11". Ann merges his download, and it's probably fixed. The report names the rename, but not that two became one. Should it ask first?
3. **A test that never ran counts as a pass, unless it holds `skipped`.** A report with 64 of `<testcase classname="linalg" name="test_svd" status="disabled">` made the test probably fixed. Does your CI mark tests that way?
4. **A relapsed test's dots can still show no failure.** Take the ticket's case 7 on six platforms, with the second failure on night 117. The card's 16 dots are all clean, with no failure and no fix. Should those always show?
5. **Striking out a batch can change nothing.** If a report was read as "win64" and as "Windows", and those are now one, striking out the batch that's in the streak makes its "Counted already" twin count. A report of 70 clean runs left the test probably fixed. Should one strike cover both?

A report whose line endings changed also counts again, and made a test probably fixed. The owner has accepted that limit already.

### Tried, and found sound

- 60 random tests with ties and struck entries, before and after two platforms became one. Each stage, streak, chance and count of runs to go matched a separate model in exact fractions.
- Platform names with dots, commas, markup and emoji, `__proto__`, and one of only a zero-width space, which is refused.
- In the form, "1,000", fractions, which are refused, and a million runs.
- Reports with a byte-order mark, `<failure/>` inside CDATA or a comment, odd timestamps, and the same file twice.
- A rename while storage is full, a failed save followed by another tab's save, and a download that's cut short.
- 250 nights of 30 tests on 3 platforms (4.7 MB), downloaded, renamed, merged with the older download and reloaded, in 13 s all told.
