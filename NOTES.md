# Notes

## Open questions
- **What if the top slot needs a picture, and the breaking story has none?** The spec wants the story at the top, and the slot never to be without a picture. So the story runs in a banner above the first section, and displaces nothing until it gets a picture.
- **May editors publish during breaking news?** They may. Lifting it then shows the pins of the latest edition, so a pin that an editor has removed meanwhile counts as withdrawn.
- **What if a pinned story loses its picture, or its release is put back?** The rules on pictures and release times win. The pin is kept, and applies again once the story may be shown there.
- **May a purge give away what's pinned in someone else's draft?** It keeps those stories, or the draft would lose its pins. So its count, and the old stories that are left, can show that some draft pins a story, though not whose or where.
- **Should a draft outlast its editor?** It does. Once an editor is taken out of `EDITORS`, nobody can discard their draft, so the stories that it pins can't be purged, and anyone who's later given that name gets it. The alternative is to discard it at startup, which would lose it to a typo in `EDITORS`.
- **May `SECTION` turn a pinned text slot into a picture slot, if the story has no picture?** It may, though `PIN` would refuse the same pin. The pin is kept but stops applying, and only the page's note says so. The alternative is to refuse, as when a section is shrunk.
- **Should a pushed-off story take the gap that the breaking story left higher up?** It doesn't, since stories only move down. So even a pinned story can leave the page while that gap stays empty or goes to a weaker one.

## Rules that must always hold
1. No story appears twice on a page.
2. No story appears before its release time, or after it has been withdrawn.
3. A slot that needs a picture never shows a story without one. It stays empty instead.
4. A breaking story is at the top, and the stories that it displaces only ever move down.
5. Lifting breaking news restores every earlier pin that hasn't expired or been withdrawn.
6. A preview shows the page that publishing the draft would give, and nothing in a draft goes live until then.
7. Nothing that the desk has confirmed is lost, whether to a crash or to another editor's older draft.
8. No editor can see or change another's draft, apart from what a purge gives away.

## Other rules
- Every editor may use every command. An editor has one draft, which their connections share and which outlasts them.
- Drafts aren't merged. `PUBLISH over=n` replaces all of edition n.
- A story is fresh up to and including its section's age, and a pin has expired from its `until` on. Stories that tie on priority and release go in order of slug.
- The desk's clock counts whole seconds. So `+90m` counts from the start of the current second, a release or an `until` with a fraction takes effect at the next whole one, and a page for a time with a fraction is the page of that whole second.
- If the machine's clock is set back, pages and commands follow it. A story whose release is then in the future is off the page until that time comes again, even if it's breaking news.
- A page can't be shown for a time in the past. A preview assumes that any breaking news is still running.
- A story has at most one pin in a layout, so pinning it again moves it. A slot whose pin doesn't apply is filled as usual, and that pin's story may fill another slot.
- A pin is refused if its story is withdrawn or lacks a picture that the slot needs, or if it would expire before it could be seen. A story that isn't released yet may be pinned.
- A section can't be shrunk or dropped if that would lose a pin. A new draft leaves out the pins that have expired or whose stories were withdrawn.
- There's one breaking story at a time, and a second replaces the first. It has to be released, but needn't meet the top section's topics or freshness. Withdrawing it, or putting its release back into the future, lifts breaking news.
- In a cascade, pinned stories move like any others, and stay exempt from their own section's topics and freshness. A gap that the breaking story leaves, and the cascade doesn't close, goes to a story that wasn't on the page. If a story that suits it better is pushed off from further down, `WHY` says so.
- A purged story's slug can be used again.
- `WITHDRAW`, `LIFT` and `PURGE` work when memory or the disk is full. While memory is short, a `PURGE` stops at 1,000 stories, and says if there are more.
- To keep room for those, memory counts as full 12 MB early. A command that could add data then gets `ERR full`: `FILE`, `SECTION`, `PIN`, a new `DRAFT`, or an `AMEND` of a headline or topics.
- A slug, a section's name or a topic is 1 to 40 of a-z, 0-9 and -. A story or a section has up to 8 topics, a headline up to 200 characters and no control characters, and a line up to 4,096 bytes.
- A connection is closed after a failed `LOGIN`, a line that's too long or `ERR down`, and after a minute's silence before signing in or 12 hours' after. Any other refusal leaves it open.
