# Notes

## Open questions
- **What if the top slot needs a picture, and the breaking story has none?** The spec wants the story at the top, and the slot never to be without a picture. So the story runs in a banner above the first section, and displaces nothing until it gets a picture.
- **May editors publish during breaking news?** They may. Lifting it then shows the pins of the latest edition, so a pin that an editor has removed meanwhile counts as withdrawn.
- **What if a pinned story loses its picture, or its release is put back?** The rules on pictures and release times win. The pin is kept, and applies again once the story may be shown there.

## Rules that must always hold
1. No story appears twice on a page.
2. No story appears before its release time, or after it has been withdrawn.
3. A slot that needs a picture never shows a story without one. It stays empty instead.
4. A breaking story is at the top, and the stories that it displaces only ever move down.
5. Lifting breaking news restores every earlier pin that hasn't expired or been withdrawn.
6. A preview shows the page that publishing the draft would give, and nothing in a draft goes live until then.
7. Nothing that the desk has confirmed is lost, whether to a crash or to another editor's older draft.
