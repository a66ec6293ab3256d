# Reviews

## 2027-01-07, after `LIFT to=`
One bug, which needs a desk whose memory is full. No wrong page or wrong merge turned up.

### Bug: with memory full, other editors' queries get a plain `LIFT` and `PURGE` killed
**Input.** Start the desk with `STET_MEMORY=64M` and 11 editors. Every slug, section name and topic is 40 characters long, every story and section has the same 8 topics, and every headline is 200 of 📰.
1. File 600 stories with `release=-1d`, and 599 with `release=+1d`.
2. Publish 30 sections of 20 text slots, with those 599 pinned. Send `BREAKING` for a released story.
3. Have ten editors each send `DRAFT`. File more stories until `ERR full the desk's memory is full`, which comes at about 16,700.
4. Have those ten each send `CHANGES` over and over, waiting for each reply.
5. Meanwhile, as the other editor, send `LIFT`, and on a new connection `PURGE 9d`.

**Right answer.** `OK … is no longer breaking news`, and `OK purged …`. NOTES.md says that `WITHDRAW`, a plain `LIFT` and `PURGE` work when memory is full, and the ticket says so of `LIFT`.

**What it did.** It closed the connection with no reply, in 10 of 10 tries of each command, and the news stayed breaking. `BREAKING` went the same way. The log has `task stopped: Memory`. Every `CHANGES` was answered, and `LIFT` worked again once they stopped.

With seven editors sending `CHANGES`, everything worked. Forty sending `STORIES` also killed `LIFT`, even with no pins, and forty sending `CHANGES` lost their own connections too. I didn't see it at the 256 MB that README.md asks for, where 20,000 of these stories and 75 drafts don't fill memory.

### For the owner to decide
I saw each of these. They follow README.md or NOTES.md, or come from the store, so I don't count them as bugs. The examples start from the ticket's edition 1.

1. **A clash disappears when the pin that both editors started from expires.** Publish `PIN top.2 flood until=+3s`. Ann's draft extends it to `+1h`, and Bob publishes `UNPIN top.2`. Her `MERGE` gets `ERR clash`. Three seconds later `CHANGES in=live` lists nothing, `MERGE` succeeds, and her `PUBLISH` puts back the story that Bob took off. If instead she unpins and he extends, her unpin is lost without being named. Expired pins count as absent, as the merging ticket asked, but rule 9 rules out both results.
2. **A draft can silently remove the pin that `LIFT to=` confirmed, if it renewed one.** Publish `PIN top.2 quake`. Ann's draft has `UNPIN top.2`. After `BREAKING quake`, Bob sends `LIFT to=top.2`. Her `CHANGES in=live` lists nothing, `MERGE` finds no clash, and her `PUBLISH` takes quake off the page. Who pinned a story is no change, but the ticket says that `MERGE` brings the pin in.
3. **`LIFT to=` gets `ERR pinned` where the ticket reads as if it would work:** for a slot with another story's pin, or a story that's pinned elsewhere. These are the open questions in NOTES.md.
4. **`LIFT to=` pins whichever story is breaking when it arrives.** Ann sends `BREAKING flood`, and Bob `BREAKING quake`. Her `LIFT to=top.2` then publishes a pin of quake in her name. The reply says so, but she can't name the story that she means.
5. **`MERGE under=n` can keep half of a replacement.** Ann's draft has `PIN top.1 quake`, in place of budget, and Bob lifts quake to top.2. `MERGE under=2` lists her pin as dropped, and still unpins budget.
6. **`PURGE` removes an old story that only a draft's preview shows,** so that slot is empty when the draft is published.
7. **A `PAGE` that waits for memory shows the stories as they were when it was sent.** With 20,000 stories and 12 pages asked for at once, replies showed a story 3 s after its `WITHDRAW` was confirmed. With 40 at once, the last reply took 42 s.
8. **A data file that's cut short after a crash is accepted.** With state.1 cut in half after a kill, the desk started with 87 of its 206 stories, and logged only that it had removed 1 byte. After a clean stop, the same cut is refused with exit code 4.

The gaps that the owner has already settled are as NOTES.md describes them: what `PURGE` gives away of a draft, a removed editor's draft, `SECTION` making a pinned slot need a picture, and a pinned story pushed off while a gap above stays empty.

### Tried, and sound
- About 950,000 random commands from three editors, with kills and restarts, against a separate model of the rules in README.md and NOTES.md. It compared pages, previews, cascades, `LIFT to=`, `CHANGES`, `MERGE`, `PURGE` and where `WHY` says that a story is.
- Extreme times, ages and numbers, odd headlines, bad UTF-8, lines at the limit or cut off, and commands before `LOGIN` or after a wrong token.
- Sixty races of two `LIFT to=` and a `PUBLISH`, each with a kill. The lift and its pin never parted, and no confirmed lift was lost.
- A data file that's damaged or missing, a folder that's linked or replaced while in use, a second server on one folder, and writes that fail at a limit on file size.
- 20,000 of the largest stories on 600 slots at 256 MB, with 40 editors at once, and restarts with less memory. The slowest single command was `BREAKING`, at 1.9 s.

Not tried: a disk that's really full, a clock that's set back, and data saved by an older build.
