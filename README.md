# Front Page Slot Desk

A TCP console where news editors pin stories, preview the front page at future times, and run breaking news that can be cleanly lifted. The desk fills the slots that aren't pinned, and can explain every placement.

## Running it
    stet build
    EDITORS=ann:change-me-0123456789 tmp/main --listen 127.0.0.1:9000 --data data

`EDITORS` is a comma-separated list of `name:token`. Tokens travel in the clear, so reach the desk over a private network or a tunnel. Connect with any line-based client, such as `nc 127.0.0.1 9000`, and type:

    LOGIN change-me-0123456789
    FILE vote topics=politics picture=yes priority=8 : Polls close at ten
    FILE essay topics=culture release=-3d : Why we still read novels
    FILE rain topics=weather : A wet weekend ahead
    FILE cup topics=sport picture=yes release=+2h : City lift the cup
    DRAFT
    SECTION lead slots=picture,text,text topics=politics,weather fresh=6h
    SECTION sport slots=picture topics=sport
    PIN lead.2 essay until=+1h
    PREVIEW +3h
    PUBLISH
    FILE quake picture=yes : Earthquake hits the coast
    BREAKING quake
    WHY essay
    LIFT

The last three replies are:

    OK quake is breaking news
      lead.1   picture  quake  breaking  Earthquake hits the coast
      lead.2   text     vote   pushed    Polls close at ten
      lead.3   text     essay  pushed    Why we still read novels
      sport.1  picture  -      empty
      note: breaking news pushed rain off the page

    OK essay is in lead.3
      lead.2 has it pinned by ann until 2027-01-07T13:00:00Z
      breaking news pushed it out of lead.2, which went to vote

    OK quake is no longer breaking news
      lead.1   picture  vote   filled  Polls close at ten
      lead.2   text     essay  pinned  Why we still read novels
      lead.3   text     rain   filled  A wet weekend ahead
      sport.1  picture  -      empty

## Commands
A reply starts with `OK` or `ERR code`, and ends with an empty line. src/replies.stet lists the codes. A refused command changes nothing, except that after `ERR down` or no reply you should check. A change whose connection was cut may still be being saved, so wait a moment first. A TIME is like `now`, `+90m`, `-2h` or `2027-01-07T18:00:00Z`, and an AGE is like `6h` or `2d`.

| Command | What it does |
|-|-|
| `LOGIN token` | Has to come first. `HELP` lists the rest, and `QUIT` leaves |
| `FILE slug [topics=a,b] [picture=yes] [priority=1-9] [release=TIME] : headline` | Adds a story. By default it has no picture, has priority 5 and is released now |
| `AMEND slug [the same options] [: headline]` | Changes a story, at once |
| `WITHDRAW slug` | Takes a story down for good |
| `STORIES [after=slug]` | Lists stories, a hundred at a time |
| `PURGE AGE` | Forgets withdrawn stories and those older than AGE, unless they're on the page, pinned, pinned in the layout that a draft started from, or taken off in a draft |
| `DRAFT`, `DISCARD` | Opens or resumes your own draft of the live layout, or throws it away |
| `SECTION name [slots=picture,text,...] [topics=a,b] [fresh=AGE] [position=n]` | Adds or changes a section of your draft. `topics=` and `fresh=any` take any story |
| `DROP section` | Removes a section from your draft |
| `PIN section.n slug [until=TIME]`, `UNPIN section.n` | Sets or removes a pin in your draft |
| `LAYOUT [in=draft]` | Lists the sections and pins |
| `CHANGES [in=live]` | Lists how your draft, or the live layout, differs from the layout that your draft started from |
| `MERGE [under=edition]` | Turns your draft into the live layout plus your changes. If any clash, it lists them and changes nothing, unless you name the live edition, which drops them |
| `PREVIEW [TIME]`, `PAGE [TIME]` | Shows your draft's page, or the live one, now or later |
| `PUBLISH [over=edition]` | Makes your draft live. If someone has published since you opened it, you have to `MERGE` first, or name their edition to replace it |
| `BREAKING slug` | Starts breaking news, at once |
| `LIFT [to=section.n [until=TIME]]` | Ends breaking news, at once. With `to`, it also pins the story in that slot of the live layout, as the next edition |
| `WHY section.n [TIME] [in=draft]`, `WHY slug …` | Explains what's in a slot, why it's empty, or why a story is or isn't on the page |

## How a page is made
1. **Pins** go in first. A pin overrides its section's topics and freshness, but never a release time or a slot's need for a picture.
2. **The other slots** get the best unused story that has one of the section's topics and is fresh enough. The best has the highest priority, and then the latest release. Higher sections choose first, and within a section the picture slots do.
3. **Breaking news** takes the top slot. Each displaced story moves to the next slot down whose rules it meets, until one finds an empty slot or leaves the page. This is laid over the normal page and never edits a pin, so lifting it has nothing to undo.

## Keeping a breaking story on the page
`LIFT to=` needs no draft, and publishes none. The edition and the pin are in your name, and open drafts, yours included, `MERGE` it like any other edition. In place of the plain `LIFT` above:

    LIFT to=lead.2
    ERR pinned lead.2 has essay pinned by ann until 2027-01-07T13:00:00Z, which lifting has to restore

    LIFT to=lead.3
    OK quake is no longer breaking news, and is pinned at lead.3 in edition 2
      lead.1   picture  vote   filled  Polls close at ten
      lead.2   text     essay  pinned  Why we still read novels
      lead.3   text     quake  pinned  Earthquake hits the coast
      sport.1  picture  -      empty

It's refused where `PIN` would be, and when memory or the disk is full. Since lifting restores every earlier pin, it also won't replace, move or shorten one that hasn't expired or been withdrawn. Use a draft for that. After a refusal, the news is still breaking.

## Merging
If someone publishes while your draft is open, `PUBLISH` gets `ERR stale`. `CHANGES in=live` shows what they did, and `MERGE` brings it into your draft, which you then preview and publish as usual. Here Bob has pinned another story at top.2:

    CHANGES
    OK 2 changes since edition 1
      set top fresh=6h
      pin top.2 essay

    MERGE
    ERR clash edition 2 by bob clashes with 1 change of yours, which MERGE under=2 would drop
      pin top.2 essay

    MERGE under=2
    OK your draft now starts from edition 2
      dropped: pin top.2 essay

Taking off a pin that's still running stays a change after that pin's time is up, but a pin that merely ran out is no change. A pin that `LIFT to=` made is always one. NOTES.md says what else counts as a change, and when one clashes.

## What's proved, and what's tested
**Proved of every page,** for any stories, layout and moment:
- No story appears twice, before its release, after its withdrawal, or without a picture that its slot needs. Each is the stored story, as it stood when the page was made.
- Without breaking news, every unexpired pin is shown in its slot, unless its story is embargoed or withdrawn, or lacks a picture that the slot needs.
- A released breaking story is in the top slot, or in a banner if that slot can't show it.

**Proved of the page that `PAGE` and `PREVIEW` show:**
- Without breaking news, every story that isn't pinned meets its section's rules, and a slot is empty only if every story that it could take is elsewhere on the page.
- With breaking news, no other story moves up, and at most one leaves the page. That one may be a pinned story.
- A preview is the page that anyone would get for the same moment right after `PUBLISH`. Until then, nothing that's done to a draft changes the live page.
- If there was no breaking news, `BREAKING` and then a plain `LIFT` leaves the page as it was.

`BREAKING`, `LIFT` and `PURGE` make their page from a shortlist of the stories, to save memory. That it's the same page is only tested.

**Proved of the commands:**
- Only `PUBLISH` and `LIFT to=` change the live layout.
- A lift ends breaking news and restores the latest edition's pins. A pin that hasn't expired or been withdrawn is never removed, moved or shortened by it.
- `LIFT to=` makes the next edition, which differs only by pinning the breaking story as asked, and both are in the lifter's name. No lift changes any draft.
- `LIFT to=` is refused exactly when there's no breaking news, the slot doesn't exist or needs a picture that the story lacks, the pin would end before it could be seen, or an earlier pin wouldn't be restored.
- `PUBLISH` makes your draft live just as it is.
- `PUBLISH` is refused exactly when you have no draft, or it would replace an edition that you didn't mean to. You mean the one that you name with `over=`, or else the one that your draft started from. The check is proved, but passing your `over=` to it is only tested.
- `FILE`, `AMEND`, `WITHDRAW` and `BREAKING` save what was asked. `FILE` is refused only if the slug is taken or the desk holds 20,000 stories. The others are refused only if the story is missing, if it's withdrawn (`AMEND`, `BREAKING`) or if it isn't released (`BREAKING`).
- A new draft has the live sections, and just those live pins that haven't expired or been withdrawn. Editing it doesn't change its record of the layout that it started from.
- An accepted `PIN` or `UNPIN` changes only the slot that it names, except that `PIN` removes that story's earlier pin. `SECTION` and `DROP` change no pin.
- No command changes another editor's draft, or a story that it doesn't name, except that `PURGE` removes stories. It removes only withdrawn or old ones, and none that's breaking, pinned, or pinned in the layout that a draft started from.
- Only `BREAKING` and `LIFT` change the breaking news, except that it ends when its story is withdrawn or embargoed again.
- No reply depends on another editor's draft, apart from what `PURGE` keeps and counts (see NOTES.md). That says nothing of how long a reply takes.
- A connection's lines are carried out only after a sign-in, and in that editor's name.

**Proved of a `MERGE` that succeeds,** apart from the order of sections and the gap below:
- No published change is undone. The draft differs from the live layout only where you changed a section, a setting or a pin. Every other live pin stands, with its editor.
- A pin that `LIFT to=` made since your draft started counts as published, even if the story was already pinned just so, until it expires or the story is unpinned or withdrawn.
- Each change of yours is kept or listed as dropped, and none is dropped unless you named the live edition.
- The draft then starts from the live edition, and has at most 30 sections.

Those rules cover a pin that was taken off and whose time is now up, once it's been found. Finding such pins, and telling them from those that ran out, is only tested.

That the merged layout has at most one pin for each story, each in a slot that exists, is checked on every merge.

**Proved of every change that's saved,** and also checked as the server runs: a withdrawn story stays withdrawn until it's purged, a pinned or breaking story isn't purged, a new live layout gets the next edition number, and a change to the breaking news leaves the live layout alone, except to pin the story that's lifted.

**Where the proofs stop.** They start from a parsed command and a given time, and end at the page, before it's printed. They leave out the refusals for want of memory or disk. They cover the calls that return, and take the store's word that it keeps what it's given and discards a refused change. Some assume that each story is stored under its own slug, and that no pinned or breaking story is missing. That's proved for a desk that began empty, but a data folder isn't checked for it at startup.

**Only tested:**
- Parsing, printing, checking a token, and reading the clock, including times with a fraction of a second and a clock that's set back.
- That a page's slots come in the layout's order. Above, "top" and "up" go by the page's own order.
- The ranking of stories, which slot a displaced story lands in, what fills the gap that a breaking story leaves, and every line of `WHY`.
- What `SECTION`, `DROP` and `DISCARD` do, when a change to a draft is refused, and that `PURGE` removes all that it should and keeps what's on the page.
- What `CHANGES` lists, which changes clash, when `MERGE` is refused and what `ERR clash` lists, and the order of the merged sections, including that neither side's new order is undone and that a newly published section keeps its place.
- Which code a refused `LIFT to=` gets, and that a crash never parts its lift from its pin.
- Editors acting at once, that confirmed changes survive a crash, and that `WITHDRAW` and a plain `LIFT` work when the disk or memory is full, whatever purges or queries others have sent. So do `PURGE` and `BREAKING` when memory is full.
- That the parts of a large `PURGE` add up to its reply. The proofs are of one part.

src/agreement.tests compares the desk with a plain model, for two editors and every command that writes. The scripts in test/ run the built server at its limits, and with its memory short or full, alone and beside a crowd of queries.

## Limits
The desk holds 20,000 stories, and a page has up to 30 sections of 20 slots. At that size a page takes about 40 ms, or nearly a second if every name and list of topics is as long as it can be. The largest `MERGE` takes about 0.1 s.

Give it 256 MB of memory. `PAGE`, `PREVIEW` and `WHY` set aside 6 KB for each story, and get `ERR full` if that much can't be had within 30 s. A client that closes its sending side may get that refusal without the wait. An open draft of the largest page takes about 0.4 MB. With under about 64 MB the desk may fill up before it has 20,000 stories. If it's restarted with less memory than it was filled with, `LIFT` and `PURGE` may fail until it's given more.

Each open connection takes about 20 KB, which isn't counted in the memory that's kept for `LIFT`. With the largest page and memory full, 64 MB leaves room for 400 of them. Thousands of connections that never sign in can leave no memory for pages.

On a full disk, the space that's kept in reserve is for `WITHDRAW` and a plain `LIFT`. Purges can then remove at most 5,000 stories between them, and fewer if there were purges or editions before the disk filled. A `PURGE` that reaches the limit stops early and says so. After that, `PURGE` and `PUBLISH` get `ERR down` until the disk has room. `LIFT to=` never uses the reserve, so it gets `ERR down` from the start.

After a crash, a data file that has been cut short is accepted, and the desk starts with what's left of it. After a clean stop, such a file is refused.
