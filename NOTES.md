# Notes

## Rules that must always hold
1. No story appears twice on a page.
2. No story appears before its release time, or after it has been withdrawn.
3. A slot that needs a picture never shows a story without one. It stays empty instead.
4. A breaking story is at the top, and the stories that it displaces only ever move down.
5. Lifting breaking news restores every earlier pin that hasn't expired or been withdrawn.
6. A preview shows the page that publishing the draft would give, and nothing in a draft goes live until then.
7. Nothing that the desk has confirmed is lost, whether to a crash or to another editor's older draft.
8. No editor can see or change another's draft, apart from what a purge gives away.
9. A merge never undoes a published change, and each of the editor's own changes is either kept or named as a clash, however long they wait to merge.
10. Neither `CHANGES` nor `MERGE` changes the live page.
11. With `LIFT to=`, the lift and the pin happen together or not at all, even across a crash.
12. `LIFT` never publishes or changes anyone's draft.
13. `WITHDRAW` and a plain `LIFT` work when the disk or memory is full, whatever purges or queries others have sent.

## Other rules

### Editors and their lines
- Every editor may use every command.
- An editor has one draft, which their connections share. It outlasts those, and even the editor's place in `EDITORS`. Nobody can then discard it, so the stories that it keeps can't be purged, and anyone who's later given that name gets it.
- A slug, a section's name or a topic is 1 to 40 of a-z, 0-9 and -. A story or a section has up to 8 topics, and a line up to 4,096 bytes.
- A headline has up to 200 characters, and no control characters. Direction marks, such as U+200F, count as control characters, but joiners don't.
- A connection is closed after a failed `LOGIN`, a line that's too long or `ERR down`, and after a minute's silence before signing in or 12 hours' after. Any other refusal leaves it open.

### Time
- A story is fresh up to and including its section's age, and a pin has expired from its `until` on. Stories that tie on priority and release go in order of slug.
- The desk's clock counts whole seconds. So `+90m` counts from the start of the current second, a release or an `until` with a fraction takes effect at the next whole one, and a page for a time with a fraction is the page of that whole second.
- If the machine's clock is set back, pages and commands follow it. A story whose release is then in the future is off the page until that time comes again, even if it's breaking news. Amending the breaking story meanwhile can end breaking news.
- A page can't be shown for a time in the past. A preview assumes that any breaking news is still running.

### Pins
- A story has at most one pin in a layout, so pinning it again moves it. A section can't be shrunk or dropped if that would lose a pin.
- A pin is refused if its story is withdrawn or lacks a picture that the slot needs, or if it would expire before it could be seen. A story that isn't released yet may be pinned.
- A pin is kept, but doesn't apply, while its story is embargoed or lacks a picture that the slot needs. `AMEND` can bring that about, and so can a `SECTION` that makes it a picture slot, and only the page's note says so. The slot is then filled as usual, and the pin's story may fill another.
- A pin that has expired, or whose story is withdrawn, is in nobody's way. A new or merged draft leaves it out, and `CHANGES` and `MERGE` count it as absent from every layout. `LIFT to=` replaces it if it has that slot or that story, and otherwise leaves it in the layout.

### Breaking news
- There's one breaking story at a time, and a second replaces the first. It has to be released, but needn't meet the top section's topics or freshness. Withdrawing it, or putting its release back into the future, lifts breaking news.
- If the top slot needs a picture and the breaking story has none, the story runs in a banner above the first section, and displaces nothing until it gets a picture.
- In a cascade, pinned stories move like any others, and stay exempt from their own section's topics and freshness.
- A gap that the breaking story leaves, and the cascade doesn't close, goes to a story that wasn't on the page, and never to one that was pushed off. So even a pinned story can leave the page while that gap stays empty or goes to a weaker one, and `WHY` says so.
- Editors may publish during breaking news. Lifting it then shows the pins of the latest edition, so a pin that an editor has removed meanwhile counts as withdrawn.
- `LIFT to=` pins whichever story is breaking when it arrives, which may not be the one that its editor last saw.
- It gets `ERR missing` if there's no breaking news, then any refusal that `PIN` would get for the slot, the story or the `until`, and then `ERR pinned` if it would break rule 5. That rule also protects a pin that doesn't apply just now.
- If the story is already pinned in that slot, the lifter's pin takes over, so long as it lasts at least as long.

### What counts as a change
- A draft is compared with its starting layout, which is the edition that was live when it was opened or last merged.
- Changes are listed as `add`, `drop`, `set`, `order`, `pin` and `unpin`, and then by section name or slug. A section's slots, topics and fresh are separate `set` lines, in that order.
- Reordering topics is no change. `order` names every section, and appears only if those from the start have changed order among themselves.
- Moving a story's pin or changing its `until` is one `pin` line. Who pinned it is no change, and nor is pinning it again in a draft just as it was. But a pin that `LIFT to=` has made since the draft started is a published change for as long as the story stays pinned, even if it was already pinned just so.
- A pin that merely ran out is no change, however it then leaves a layout, and a draft ignores what becomes of one that ran out before it started. But one that was *taken off* while it ran stays a change on either side, listed as `unpin`, until its story is withdrawn.
  - Removing a pin, replacing it or making it end sooner takes it off, and pinning the story again for at least as long undoes that.
  - It's taken off when the draft is edited, even if that's only published after the pin's time is up.
  - A draft's change to a pin that has since run out outlasts a merge that keeps it, so it can still clash with a later edition.

### Merging
- A change that both sides made is made once. Pins keep their editors, and where both sides agree, the live one stands.
- A change clashes if:
  - the live layout changed the same setting, or the same story's pin, differently
  - both sides added a section of that name, however alike
  - both have an `order` change, and they disagree about two sections that both have
  - one side dropped a section for which the other has a `set`
  - it would leave two pins in one slot, or a pin in a slot that doesn't exist
  - it would leave a story that has no picture pinned in a picture slot, where neither side has that story in that very slot as a picture slot. Having it in another picture slot doesn't count.
- A clashing change gives way to the live layout, which can make more of them clash, until the rest fit. Replacing a pin is two changes, so `MERGE under=` can drop the pin and keep the unpin that came with it.
- Sections follow the draft's order if it has an `order` change that doesn't clash, and otherwise the live order. A section which that order lacks goes straight after the nearest surviving section above it on its own side, or first if there's none.
- If both sides added a section, the draft's pins apply to the live section of that name. The draft's order counts as lacking it, both in placing it and in deciding whether the orders clash. A new section that's straight below it in the draft follows the live one, wherever that is, unless the draft's `order` is kept.
- `MERGE under=n` gets `ERR stale` unless n is live, even if nothing clashes. A merge that would otherwise succeed gets `ERR full` if it would make over 30 sections. Merging when nobody has published is allowed.

### Purging
- `PURGE` keeps a story that's breaking, on the live page, taken off in a draft, or pinned in the live layout, a draft or a draft's starting layout, even by a pin that has expired or been withdrawn. It doesn't keep one that only a preview shows. Its count, and the old stories that are left, can show that some draft keeps a story, though not whose or where.
- A purged story's slug can be used again.
- A `PURGE` is saved up to 5,000 stories at a time, so other commands can come between its parts, and a crash can leave it partly done.

### When memory is short
- Memory counts as full 12 MB early, so that `WITHDRAW`, a plain `LIFT`, `BREAKING` and `PURGE` still work. A command that could add data then gets `ERR full`: `FILE`, `SECTION`, `PIN`, `MERGE`, `LIFT to=`, a new `DRAFT`, or an `AMEND` of a headline or topics. While memory is short, a `PURGE` stops at 1,000 stories, and says if there are more.
- Queries take turns, with pages in a line of their own, and each shows the desk as it is when its turn comes. While memory is short, a client that doesn't read its reply holds up its line until it's disconnected, and `HELP`, `STORIES`, `LAYOUT` and `CHANGES` get `ERR full` after waiting 30 s. `WITHDRAW`, `LIFT`, `BREAKING` and `PURGE` then wait only for a query that's running.

### Drafts that an older desk saved
- A draft from before `MERGE` existed has no starting layout, so `CHANGES` and `MERGE` refuse it with `ERR stale`, and a stale `PUBLISH` doesn't suggest `MERGE`.
- A draft from before the desk told taken-off pins from those that ran out has no record of them. If it's published without a pin that has expired, the pin counts as taken off, and clashes with another draft's longer one. Its own `CHANGES` and first `MERGE` ignore expired pins, and any pin that the older desk's `LIFT to=` renewed.
