# Reviews

Both bugs below, and points 1, 2 and 11, have since been fixed. So has point 7, as part of the first bug.

## 2027-01-07, after `LIFT to=`
One bug, which needs a desk whose memory is full. No wrong page or wrong merge turned up.

### Bug: with memory full, other editors' queries get a plain `LIFT` and `PURGE` killed
**Input.** Start the desk with `STET_MEMORY=64M` and 11 editors. Every slug, section name and topic is 40 characters long, every story and section has the same 8 topics, and every headline is 200 of 📰.
1. File 600 stories with `release=-1d`, and 599 with `release=+1d`.
2. Publish 30 sections of 20 text slots, with those 599 pinned. Send `BREAKING` for a released story.
3. Have ten editors each send `DRAFT`. File more stories until `ERR full the desk's memory is full`, which comes at about 16,700.
4. Have those ten each send `CHANGES` over and over, waiting for each reply.
5. Meanwhile, as the other editor, send `LIFT`, and on a new connection `PURGE 9d`.

**Right answer.** `OK … is no longer breaking news`, and `OK purged …`. NOTES.md says that `WITHDRAW`, a plain `LIFT` and `PURGE` work when memory is full, and the ticket says so of `LIFT`.

**What it did.** It closed the connection with no reply, in 10 of 10 tries of each command, and the news stayed breaking. `BREAKING` went the same way. The log has `task stopped: Memory`. Every `CHANGES` was answered, and `LIFT` worked again once they stopped.

With seven editors sending `CHANGES`, everything worked. Forty sending `STORIES` also killed `LIFT`, even with no pins, and forty sending `CHANGES` lost their own connections too. I didn't see it at the 256 MB that README.md asks for, where 20,000 of these stories and 75 drafts don't fill memory.

### For the owner to decide
I saw each of these. They follow README.md or NOTES.md, or come from the store, so I don't count them as bugs. The examples start from the ticket's edition 1.

1. **A clash disappears when the pin that both editors started from expires.** Publish `PIN top.2 flood until=+3s`. Ann's draft extends it to `+1h`, and Bob publishes `UNPIN top.2`. Her `MERGE` gets `ERR clash`. Three seconds later `CHANGES in=live` lists nothing, `MERGE` succeeds, and her `PUBLISH` puts back the story that Bob took off. If instead she unpins and he extends, her unpin is lost without being named. Expired pins count as absent, as the merging ticket asked, but rule 9 rules out both results.
2. **A draft can silently remove the pin that `LIFT to=` confirmed, if it renewed one.** Publish `PIN top.2 quake`. Ann's draft has `UNPIN top.2`. After `BREAKING quake`, Bob sends `LIFT to=top.2`. Her `CHANGES in=live` lists nothing, `MERGE` finds no clash, and her `PUBLISH` takes quake off the page. Who pinned a story is no change, but the ticket says that `MERGE` brings the pin in.
3. **`LIFT to=` gets `ERR pinned` where the ticket reads as if it would work:** for a slot with another story's pin, or a story that's pinned elsewhere. These are the open questions in NOTES.md.
4. **`LIFT to=` pins whichever story is breaking when it arrives.** Ann sends `BREAKING flood`, and Bob `BREAKING quake`. Her `LIFT to=top.2` then publishes a pin of quake in her name. The reply says so, but she can't name the story that she means.
5. **`MERGE under=n` can keep half of a replacement.** Ann's draft has `PIN top.1 quake`, in place of budget, and Bob lifts quake to top.2. `MERGE under=2` lists her pin as dropped, and still unpins budget.
6. **`PURGE` removes an old story that only a draft's preview shows,** so that slot is empty when the draft is published.
7. **A `PAGE` that waits for memory shows the stories as they were when it was sent.** With 20,000 stories and 12 pages asked for at once, replies showed a story 3 s after its `WITHDRAW` was confirmed. With 40 at once, the last reply took 42 s.
8. **A data file that's cut short after a crash is accepted.** With state.1 cut in half after a kill, the desk started with 87 of its 206 stories, and logged only that it had removed 1 byte. After a clean stop, the same cut is refused with exit code 4.

The gaps that the owner has already settled are as NOTES.md describes them: what `PURGE` gives away of a draft, a removed editor's draft, `SECTION` making a pinned slot need a picture, and a pinned story pushed off while a gap above stays empty.

### Tried, and sound
- About 950,000 random commands from three editors, with kills and restarts, against a separate model of the rules in README.md and NOTES.md. It compared pages, previews, cascades, `LIFT to=`, `CHANGES`, `MERGE`, `PURGE` and where `WHY` says that a story is.
- Extreme times, ages and numbers, odd headlines, bad UTF-8, lines at the limit or cut off, and commands before `LOGIN` or after a wrong token.
- Sixty races of two `LIFT to=` and a `PUBLISH`, each with a kill. The lift and its pin never parted, and no confirmed lift was lost.
- A data file that's damaged or missing, a folder that's linked or replaced while in use, a second server on one folder, and writes that fail at a limit on file size.
- 20,000 of the largest stories on 600 slots at 256 MB, with 40 editors at once, and restarts with less memory. The slowest single command was `BREAKING`, at 1.9 s.

Not tried: a disk that's really full, a clock that's set back, and data saved by an older build.

## 2027-01-07, a second look
This looked where the review above didn't: a full disk, the clock, older data, awkward clients and the lines of `WHY`. It found one bug, which needs a full disk and a very large `PURGE`. No wrong page or lost change turned up. The code hasn't changed, so the bug above still stands.

### Bug: on a full disk, a large `PURGE` stops `WITHDRAW` and a plain `LIFT` from working
**Input.** Start from the ticket's edition 1.
1. File 19,900 stories with slugs of 40 characters, `topics=news` and headlines of about 60. Give 17,000 of them `release=-30d`, and the rest `release=-1d`. Send `BREAKING quake`.
2. Leave the disk with no free space, and file stories until one gets `ERR down`.
3. Send `PURGE 7d`, which replies `OK purged 17,000 stories`.
4. Send `WITHDRAW rain`, and on a new connection `LIFT`.

The disk wasn't a real one. I ran the unchanged build under a ptrace wrapper, which failed a `pwrite64` or `fallocate` with ENOSPC if it would take the data folder past the blocks that it had at step 2. Blocks that the desk freed could be used again.

**Right answer.** `OK withdrew rain`, and `OK quake is no longer breaking news`. NOTES.md says that both work when the disk is full, and the ticket says so of `LIFT`. Without step 3, they do.

**What it did.** Both got `ERR down that wasn't saved, so try again later`, in 4 of 4 runs. Rain stayed on the page, and quake stayed breaking. It was the same a minute later, and after a restart. The log has `so little of the reserved space is left that sign-ins or removals are being rejected`, and `compaction failed (full)`. They worked again once the disk had room, or after a second `PURGE` of nearly all the other stories and a restart.

Purging 16,000 or 18,000 did the same. Purging 14,500 didn't, and nor did 17,000 with slugs of 30 characters. After a purge that left almost no stories, only a command sent straight afterwards was refused.

### For the owner to decide
I saw each of these. They follow NOTES.md or come from the server library, so I don't count them as bugs. The numbers carry on from the list above.

9. **A script that closes its sending side gets `ERR full` for a page, without the 30 s wait that README.md gives.** At 256 MB with 15,000 short stories, two clients each send `PAGE` and then shut down their sending side, as `nc -N` does. In 10 of 10 tries one was told at once that there's no memory, and to `PURGE` some stories. Clients that stayed open all got their pages within 0.1 s.
10. **Strangers can keep editors from seeing the page.** At 256 MB with 20,000 short stories, I opened 7,000 connections that each sent 4,000 bytes and never signed in. An editor's `PAGE` got `ERR full`, and worked again once they had been open for a minute. `LOGIN`, `DRAFT`, `BREAKING` and `LIFT` still worked.
11. **A merge can move another editor's new section from the top of the page to the bottom.** Ann's draft adds `election` at the bottom, and has `SECTION sport position=1`. Bob publishes his own `election` at `position=1`. Her `MERGE under=2` says that her `add election` is dropped, yet gives sport, top, election. NOTES.md applies her order to his section, but rule 9 says that no published change is undone.
12. **After the clock is set back, correcting the breaking story's headline ends breaking news.** File quake, send `BREAKING quake`, and set the clock back 5 s. `AMEND quake : Quake toll rises` then lifts it for good, and its reply says so. NOTES.md says only that the story is off the page until its release comes again.
13. **A headline with a right-to-left or left-to-right mark (U+200F, U+200E) gets `ERR usage`,** as having control characters. These are invisible, and common in Hebrew and Arabic text.

### Tried, and sound
- A full disk, made as above: restarting on it, getting room back, and `WITHDRAW` while up to five clients kept retrying `FILE`. A failed sync during `LIFT to=` saved neither the lift nor the pin, and the desk recovered.
- The desk's clock set back 5 s, forward 400 days and back again, and back 30 days across a restart, by the same wrapper.
- Data from the build before merging (e5488c0), with open drafts and breaking news, at up to 20,000 of the largest stories. The older build refuses newer data with exit code 2, and leaves it usable.
- About 10,000 `WHY` replies on 400 random desks, with and without breaking news. I checked the rivals, counts and pushes that they name against the page and the stories.
- Clients that never read, pause for a minute in the middle of a line, end lines with CR LF or give 300 wrong tokens, and SIGTERM with 12,000 commands sent ahead.
- Writes beside up to 90 clients' queries, at 256 MB with 19,000 stories. With 20,000 of the largest stories filed worst first, on 600 slots, no command took over 1.7 s.
- Time zones, leap seconds, other units of age, joiners in headlines, and slugs such as `now` and `-`.

Not tried: a real file system that's full, a real power cut, and the 12 hours' silence.
