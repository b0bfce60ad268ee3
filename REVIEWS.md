# Reviews

## 2027-01-08, at 0daad25

One small bug, which takes two tabs. No count or verdict broke README.md's rules.

### What I tried

All of it was on the built page, in Chromium.

- 381 generated logs, with moves across, shared minutes and up to 30 pallets, against a model written
  from README.md's rules. The counts, rows and lit pallets agreed at all 17,792 steps, and the blame,
  better choices and dock at all 5,898 burials.
- Scrubbing back against playing, at 160 moments, with and without a burial selected. The pictures matched.
- Files that were empty, cut short, doubled, in UTF-16, or had a byte order mark, tabs or odd line endings.
  A wrong file of 4 MB. Markup in a name, midnight, and the edge of the 12 hours.
- A log of 500 scans and 5,005 burials, which opened in about three seconds.
- Keys, dragging, searching the scans, a phone's width, editing, replacing and removing her night,
  a reload, full storage and two tabs.

### Bug: "Edit your log" can bring back an old log, which then overwrites the newer one

1. In one tab, open this log. Then press "Edit your log", and type nothing.

       22:00 1A picked
       22:02 3A picked
       22:05 1A left
       22:10 3A left

2. In a second tab, edit the log to add `22:15 3A right`, and open it.
3. In the first tab, press "Close". It shows the corrected night, with 0 extra moves.
4. There, press "Edit your log" again, add `trailer 7702`, and open it.

**The right answer:** at step 4 the field has all five scans, and the night keeps its 0 extra moves.
README.md says that a tab follows when another replaces her night, and that what outlasts the dialog is
text that hasn't been accepted. She had typed none.

**What it did:** the field had the old four scans, under "Change this log", while the page behind it showed
five. The only sign was an "Undo changes" button. Opening it saved over the correction, so 1A is buried
again, with 1 extra move from a loading mistake, in the other tab too and after a reload.

### For the owner to decide

These follow README.md, but could hurt someone. I saw each one. Commas stand for line breaks.

1. **Should the page say when a clear lane filled up?** Take `06:00 1A picked, 06:01 1A left, 06:02 5A picked`,
   fill the right lane with 6A to 6L from 06:10, and end with `06:30 5A left`. It's late picking, as you settled.
   But the page says "5A reached the dock 1 minute after 1A went in, and neither lane was clear for it",
   though the right lane stood empty for eight minutes while 5A waited. A picker could dispute that.
2. **Should a later blocker get a verdict that she can read?** A burial goes by its first blocker, but each
   extra move has its own blame. Take `06:00 1A picked, 06:01 1A left, 06:02 1B picked, 06:03 1B right,
   06:04 9A picked, 06:05 9A left, 06:06 1B off, 06:07 5A picked, 06:08 5A left, 06:09 4A picked, 06:10 4A left`.
   Two of its three extra moves are "From loading mistakes", yet its only burial says "Late picking", and
   nothing says what the loader did wrong.
3. **Should a log that names two trailers be refused?** The last name counts, so `trailer 1` and its scans
   followed by `trailer 2` and its scans are replayed as one load, with no warning, if no pallet's name is
   used twice. Trailer 2's 9A was said to bury trailer 1's 1A, and the pickers were blamed.
4. **Should she be asked before her text is lost?** "Remove your night" and an accepted file each take
   the place of her saved log at once, hand corrections included. Any chosen text file, even a refused one,
   also replaces what she had typed in the field, and Ctrl+Z doesn't bring that back.

## 2027-01-08, second review, at f8dfe2a

One small bug, which takes a browser that can't save. No count, verdict or sentence broke README.md's
rules. The code hasn't changed since the review above, so its bug and its questions are still open.

### What I tried

I looked where that review didn't, on the built page, in Chromium.

- The wording, which is only tested. In 300 generated logs, I checked against the scans what's said of all
  3,314 burials, with each of the six explanations, and "How it happened". I did the same for 1,722 pallets'
  own files, each stop's sentence and the chart's totals. All agreed.
- 3,730 random clicks, double clicks, keys and new logs, in two tabs at once. Nothing panicked, and the
  figures always agreed with the scene and the route.
- Blocked storage, a second failed save, storage cleared during play, the Back button and a restart of the browser.
- Choosing the same file again after correcting it, cancelling the chooser, a folder, and a file that isn't UTF-8.
  Emoji, broken and invisible characters, and a byte order mark in the middle of a log.
- Touch on a phone and a tablet, high contrast, printing, and scrolling through all 500 rows of the scans.

### Bug: once she has dismissed the warning, she isn't told that a later log wasn't saved

Commas stand for line breaks, here and below.

1. Set Chromium not to let sites save data.
2. Open `22:00 1A picked, 22:02 3A picked, 22:05 1A left, 22:10 3A left`. The page says "Your changes
   couldn't be saved on this device." Press "Dismiss".
3. Press "Edit your log", replace the text with `06:00 2A picked, 06:05 2A left`, and open it.
4. Reload.

**The right answer:** a warning at step 3 too. README.md says "If the browser can't save her night,
it's replayed and she's told", and this is another night.

**What it did:** step 3 looked just like a save that worked, even over a minute after the first warning.
After the reload there was no "Your night". The same happens when storage is full, and then
"Your night" comes back as the older log that was last saved.

### For the owner to decide

These follow README.md, but could hurt someone. I saw each one.

1. **Should a pallet count as a better choice if loading it first wouldn't have helped?** Take
   `06:00 1A picked, 06:01 1A left, 06:02 1B picked, 06:03 1B right, 07:30 5A picked, 07:31 5A left`,
   which is late picking. Put `05:59 9A picked` first, for a pallet that never ships, such as a damaged one.
   Now it's a loading mistake, since 9A "should have gone in first". But add `05:59 9A left`, as the page
   advises, and 1A is buried just the same, with the same extra move, and it's late picking again.
   In the log of "Short of pickers", a stray `22:01 6Z picked` turns two of the ten verdicts against the loader.
2. **Should she be able to print a verdict?** Select 2A in "The complaint", and print with the default
   settings. The findings are cut off just under the heading "How it happened", so its times are missing,
   though most of that sheet is blank. The verdict's reason is in pale gray.
3. **What about the two nights a year when the clocks change?** When they go back,
   `01:50 1A picked, 01:55 1A left, 01:05 3A picked` is refused, so she has to rewrite every later time.
   When they go forward, a pick at 03:00 that came 5 minutes after a load at 01:55 is said to have come
   "65 minutes after", with no warning.
