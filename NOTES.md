# Notes

## Open questions
- **Where does a draft's new section go, if it's straight below one that both sides added?** The ticket only says where the shared section goes. So unless the draft's `order` is kept, its other section still follows the live one of that name, wherever that is.

## Rules that must always hold
1. No story appears twice on a page.
2. No story appears before its release time, or after it has been withdrawn.
3. A slot that needs a picture never shows a story without one. It stays empty instead.
4. A breaking story is at the top, and the stories that it displaces only ever move down.
5. Lifting breaking news restores every earlier pin that hasn't expired or been withdrawn.
6. A preview shows the page that publishing the draft would give, and nothing in a draft goes live until then.
7. Nothing that the desk has confirmed is lost, whether to a crash or to another editor's older draft.
8. No editor can see or change another's draft, apart from what a purge gives away.
9. A merge never undoes a published change, and each of the editor's own changes is either kept or named as a clash, however long they wait to merge.
10. Neither `CHANGES` nor `MERGE` changes the live page.
11. With `LIFT to=`, the lift and the pin happen together or not at all, even across a crash.
12. `LIFT` never publishes or changes anyone's draft.
13. `WITHDRAW` and a plain `LIFT` work when the disk or memory is full, whatever purges or queries others have sent.

## Other rules
- Every editor may use every command. An editor has one draft, which their connections share and which outlasts them.
- A draft also outlasts its editor's place in `EDITORS`. Nobody can then discard it, so the stories that it keeps can't be purged, and anyone who's later given that name gets it.
- `PUBLISH` never merges, and `PUBLISH over=n` replaces all of edition n. Its `ERR stale` suggests `MERGE`, unless the draft can't be merged.
- Editors may publish during breaking news. Lifting it then shows the pins of the latest edition, so a pin that an editor has removed meanwhile counts as withdrawn.
- A story is fresh up to and including its section's age, and a pin has expired from its `until` on. Stories that tie on priority and release go in order of slug.
- The desk's clock counts whole seconds. So `+90m` counts from the start of the current second, a release or an `until` with a fraction takes effect at the next whole one, and a page for a time with a fraction is the page of that whole second.
- If the machine's clock is set back, pages and commands follow it. A story whose release is then in the future is off the page until that time comes again, even if it's breaking news.
- A page can't be shown for a time in the past. A preview assumes that any breaking news is still running.
- A story has at most one pin in a layout, so pinning it again moves it. A slot whose pin doesn't apply is filled as usual, and that pin's story may fill another slot.
- A pin is refused if its story is withdrawn or lacks a picture that the slot needs, or if it would expire before it could be seen. A story that isn't released yet may be pinned.
- If a pinned story loses its picture, or its release is put back, the pin is kept, and applies again once the story may be shown there.
- `SECTION` may turn a pinned text slot into a picture slot, though the story has no picture. The pin is kept but stops applying, and only the page's note says so.
- A section can't be shrunk or dropped if that would lose a pin. A new draft leaves out the pins that have expired or whose stories were withdrawn.
- There's one breaking story at a time, and a second replaces the first. It has to be released, but needn't meet the top section's topics or freshness. Withdrawing it, or putting its release back into the future, lifts breaking news.
- If the top slot needs a picture and the breaking story has none, the story runs in a banner above the first section, and displaces nothing until it gets a picture.
- In a cascade, pinned stories move like any others, and stay exempt from their own section's topics and freshness. A gap that the breaking story leaves, and the cascade doesn't close, goes to a story that wasn't on the page. If a story that suits it better is pushed off from further down, `WHY` says so.
- A pushed-off story never takes a gap higher up. So even a pinned story can leave the page while that gap stays empty or goes to a weaker one.
- `PURGE` keeps the stories that are pinned in any draft, or in the layout that any draft started from, and those that a draft has taken off. So its count, and the old stories that are left, can show that some draft keeps a story, though not whose or where.
- A purged story's slug can be used again.
- `PURGE` and `BREAKING` also work when memory is full. While memory is short, a `PURGE` stops at 1,000 stories, and says if there are more.
- Queries take turns, with pages in a line of their own, and each shows the desk as it is when its turn comes. While memory is short, a client that doesn't read its reply holds up its line until it's disconnected, and `WITHDRAW`, `LIFT`, `BREAKING` and `PURGE` wait for a query that's running.
- A `PURGE` is saved up to 5,000 stories at a time, so other commands can come between its parts, and a crash can leave it partly done.
- To keep room for the commands that have to work, memory counts as full 12 MB early. A command that could add data then gets `ERR full`: `FILE`, `SECTION`, `PIN`, `MERGE`, `LIFT to=`, a new `DRAFT`, or an `AMEND` of a headline or topics.
- A slug, a section's name or a topic is 1 to 40 of a-z, 0-9 and -. A story or a section has up to 8 topics, a headline up to 200 characters and no control characters, and a line up to 4,096 bytes.
- A connection is closed after a failed `LOGIN`, a line that's too long or `ERR down`, and after a minute's silence before signing in or 12 hours' after. Any other refusal leaves it open.

### Lifting to a slot
- `LIFT to=` makes the next edition, which is the live layout plus an ordinary pin of the breaking story. Both are in the lifter's name. Open drafts meet it like any other edition, the lifter's own included.
- It gets `ERR missing` if there's no breaking news, then any refusal that `PIN` would get for the slot, the story or the `until`, and then `ERR pinned` if it would break rule 5. After a refusal, the news is still breaking.
- So it never replaces another story's pin, and never moves or shortens its own story's, unless that pin has expired or been withdrawn. A plain `LIFT` puts a pinned breaking story back in its slot.
- Rule 5 also protects a pin that doesn't apply just now, because its story is embargoed or lacks a picture. A pin that has expired or been withdrawn is replaced if it's in the way, and otherwise stays in the layout.
- If the story is already pinned in that slot, the lifter's pin takes over, so long as it lasts at least as long.
- On a full disk it gets `ERR down`, which keeps the space in reserve for a plain `LIFT`.

### Changes and merging
- A draft remembers the layout that it started from, which is the one that was live when it was opened or last merged. A draft from before `MERGE` existed doesn't, so `CHANGES` and `MERGE` refuse it with `ERR stale`.
- That starting layout is the edition as it was published, including pins that had already expired or been withdrawn. So `PURGE` keeps their stories until the draft is published, merged or discarded.
- To `CHANGES` and `MERGE`, pins that have expired, or whose stories are withdrawn, count as absent from the starting layout, the draft and the live layout. So a merged draft has none, and they're in nobody's way.
- But taking off a running pin stays a change after that pin's time is up, on either side, until its story is withdrawn. It's listed as `unpin`. Replacing the pin or making it end sooner takes it off too, and pinning the story again for at least as long undoes that.
- A pin is taken off when the draft is edited, even if that's only published after the pin's time is up. Removing a pin that has already run out is no change, and a draft ignores what becomes of one that ran out before it started.
- A draft's change to a pin that has since run out outlasts a merge that keeps it, so it can still clash with a later edition.
- Changes are listed as `add`, `drop`, `set`, `order`, `pin` and `unpin`, and then by section name or slug. A section's slots, topics and fresh are separate `set` lines, in that order.
- Reordering topics is no change. `order` names every section, and appears only if those from the start have changed order among themselves. Moving a story's pin or changing its `until` is one `pin` line, and who pinned it is no change.
- A pin that `LIFT to=` has made since a draft started is a published change, even if the story was already pinned just so, for as long as the story stays pinned. Pinning a story again in a draft, just as it was, is no change.
- A merged draft is the live layout plus the editor's changes. One that both sides made is made once. Pins keep their editors, and where both sides agree, the live one stands.
- Sections follow the draft's order if it has an `order` change that doesn't clash, and otherwise the live order. A section which that order lacks goes straight after the nearest surviving section above it on its own side, or first if there's none.
- A change clashes if:
  - the live layout changed the same setting, or the same story's pin, differently
  - both sides added a section of that name, however alike
  - both have an `order` change, and they disagree about two sections that both have
  - one side dropped a section for which the other has a `set`
  - it would leave two pins in one slot, or a pin in a slot that doesn't exist
  - it would leave a story that has no picture pinned in a picture slot, where neither side has that story in that very slot as a picture slot. Having it in another picture slot doesn't count.
- A clashing change gives way to the live layout, which can make more of them clash, until the rest fit. If both sides added a section, the draft's pins then apply to the live section of that name. The draft's order counts as lacking it, both in placing it and in deciding whether the orders clash.
- If anything clashes, `MERGE` changes nothing and lists those changes under `ERR clash`. `MERGE under=n` merges the rest and lists them as dropped, and gets `ERR stale` unless n is live, even if nothing clashes.
- A merge that would otherwise succeed gets `ERR full` if it would make over 30 sections. Merging when nobody has published is allowed.
