# Front Page Slot Desk

The desk is a server with which news editors run a site's front page, by typing commands over TCP. The page is a list of sections, and each section has slots for stories. An editor opens a draft of that layout, pins chosen stories to slots, and gives each section rules about topics, freshness and pictures. The desk fills the other slots, shows what the page will be at any later time, and can explain every placement. Breaking news pushes one story to the top, and lifting it puts the pins back.

## Publishing a page
Build the desk, and start it with a new data folder:

    stet build
    EDITORS=ann:change-me-0123456789,bob:change-me-9876543210 tmp/main --listen 127.0.0.1:9000 --data data

`EDITORS` is a comma-separated list of `name:token`. Tokens travel in the clear, so reach the desk over a private network or a tunnel.

The examples on this page follow on from each other. Connect with any line-based client, such as `nc 127.0.0.1 9000`. These lines sign in as Ann, file four stories, and lay out a draft with one pin:

    LOGIN change-me-0123456789
    FILE vote topics=politics picture=yes priority=8 : Polls close at ten
    FILE essay topics=culture release=-3d : Why we still read novels
    FILE rain topics=weather : A wet weekend ahead
    FILE cup topics=sport picture=yes release=+2h : City lift the cup
    DRAFT
    SECTION lead slots=picture,text,text topics=politics,weather fresh=6h
    SECTION sport slots=picture topics=sport
    PIN lead.2 essay

Now preview the page as it will be in three hours, once the cup story has been released, and publish the draft. From here on, `>` marks a line that you type. The time in the first reply will be your own.

    > PREVIEW +3h
    OK page of your draft at 2027-01-07T15:00:00Z
      lead.1   picture  vote   filled  Polls close at ten
      lead.2   text     essay  pinned  Why we still read novels
      lead.3   text     rain   filled  A wet weekend ahead
      sport.1  picture  cup    filled  City lift the cup

    > PUBLISH
    OK published edition 1

An edition is a published layout, and the latest one is live. `PAGE` shows the live page.

## Breaking news
A breaking story needs no draft. It takes the top slot at once, and the others move down until it's lifted. First send `FILE quake picture=yes : Earthquake hits the coast`, and then:

    > BREAKING quake
    OK quake is breaking news
      lead.1   picture  quake  breaking  Earthquake hits the coast
      lead.2   text     vote   pushed    Polls close at ten
      lead.3   text     essay  pushed    Why we still read novels
      sport.1  picture  -      empty
      note: breaking news pushed rain off the page

    > WHY essay
    OK essay is in lead.3
      lead.2 has it pinned by ann
      breaking news pushed it out of lead.2, which went to vote

    > LIFT
    OK quake is no longer breaking news
      lead.1   picture  vote   filled  Polls close at ten
      lead.2   text     essay  pinned  Why we still read novels
      lead.3   text     rain   filled  A wet weekend ahead
      sport.1  picture  -      empty

To keep the story on the page, lift it to a slot. That makes the next edition, which is the live layout with one more pin, and both are in your name. It publishes no draft, and open drafts, yours included, merge it like any other edition. Send `BREAKING quake` again, and then:

    > LIFT to=lead.2
    ERR pinned lead.2 has essay pinned by ann, which lifting has to restore

    > LIFT to=lead.3
    OK quake is no longer breaking news, and is pinned at lead.3 in edition 2
      lead.1   picture  vote   filled  Polls close at ten
      lead.2   text     essay  pinned  Why we still read novels
      lead.3   text     quake  pinned  Earthquake hits the coast
      sport.1  picture  -      empty

`LIFT to=` is refused where `PIN` would be, and when memory or the disk is full. Since lifting restores every earlier pin, it also won't replace, move or shorten one that hasn't expired or been withdrawn. Use a draft for that. After a refusal, the news is still breaking.

## Merging
If someone publishes while your draft is open, `PUBLISH` gets `ERR stale`. `MERGE` brings their changes into your draft, which you then preview and publish as usual. To see this, have Ann make two changes:

    DRAFT
    SECTION lead fresh=12h
    PIN lead.1 vote

On a second connection, have Bob pin another story in the same slot, and publish first:

    LOGIN change-me-9876543210
    DRAFT
    PIN lead.1 cup
    PUBLISH

Back on Ann's connection, her pin clashes with his. She can have it dropped by naming his edition, and her other change is kept:

    > CHANGES
    OK 2 changes since edition 2
      set lead fresh=12h
      pin lead.1 vote

    > CHANGES in=live
    OK 1 change since edition 2
      pin lead.1 cup

    > MERGE
    ERR clash edition 3 by bob clashes with 1 change of yours, which MERGE under=3 would drop
      pin lead.1 vote

    > MERGE under=3
    OK your draft now starts from edition 3
      dropped: pin lead.1 vote

    > PUBLISH
    OK published edition 4

NOTES.md says what counts as a change, and when one clashes.

## Commands
A reply starts with `OK` or `ERR code`, and ends with an empty line. src/replies.stet lists the codes. A refused command changes nothing, except that after `ERR down` or no reply you should check. A change whose connection was cut may still be being saved, so wait a moment first. A TIME is like `now`, `+90m`, `-2h` or `2027-01-07T18:00:00Z`, and an AGE is like `6h` or `2d`.

| Command | What it does |
|-|-|
| `LOGIN token` | Has to come first. `HELP` lists the rest, and `QUIT` leaves |
| `FILE slug [topics=a,b] [picture=yes] [priority=1-9] [release=TIME] : headline` | Adds a story. By default it has no picture, has priority 5 and is released now |
| `AMEND slug [the same options] [: headline]` | Changes a story, at once |
| `WITHDRAW slug` | Takes a story down for good |
| `STORIES [after=slug]` | Lists stories, a hundred at a time |
| `PURGE AGE` | Forgets withdrawn stories and those older than AGE, apart from those in use, which NOTES.md lists |
| `DRAFT`, `DISCARD` | Opens or resumes your own draft of the live layout, or throws it away |
| `SECTION name [slots=picture,text,...] [topics=a,b] [fresh=AGE] [position=n]` | Adds or changes a section of your draft. `topics=` and `fresh=any` take any story |
| `DROP section` | Removes a section from your draft |
| `PIN section.n slug [until=TIME]`, `UNPIN section.n` | Sets or removes a pin in your draft |
| `LAYOUT [in=draft]` | Lists the sections and pins |
| `CHANGES [in=live]` | Lists how your draft, or the live layout, differs from the layout that your draft started from |
| `MERGE [under=edition]` | Turns your draft into the live layout plus your changes. If any clash, it lists them and changes nothing, unless you name the live edition, which drops them |
| `PREVIEW [TIME]`, `PAGE [TIME]` | Shows your draft's page, or the live one, now or later |
| `PUBLISH [over=edition]` | Makes your draft live. If someone has published since you opened it, you have to `MERGE` first, or name their edition to replace it |
| `BREAKING slug` | Starts breaking news, at once |
| `LIFT [to=section.n [until=TIME]]` | Ends breaking news, at once. With `to`, it also pins the story in that slot of the live layout, as the next edition |
| `WHY section.n [TIME] [in=draft]`, `WHY slug …` | Explains what's in a slot, why it's empty, or why a story is or isn't on the page |

## How a page is made
1. **Pins** go in first. A pin overrides its section's topics and freshness, but never a release time or a slot's need for a picture.
2. **The other slots** get the best unused story that has one of the section's topics and is fresh enough. The best has the highest priority, and then the latest release. Higher sections choose first, and within a section the picture slots do.
3. **Breaking news** takes the top slot. Each displaced story moves to the next slot down whose rules it meets, until one finds an empty slot or leaves the page. This is laid over the normal page and never edits a pin, so lifting it has nothing to undo.

## What's proved, and what's tested
Stet's compiler proves the desk's main promises, for any stories and layout. No story appears twice, before its release, or in a picture slot without a picture. Lifting breaking news keeps every pin that hasn't expired or been withdrawn. A preview is the page that publishing would give. A merge undoes no published change to a section's settings or a pin, and keeps or lists each such change of yours.

The proofs cover the desk's decisions, and not its input and output. Reading a command, printing a reply, and coping with crashes, races and a full disk or memory are only tested. So are which story is the best for a slot, the order of merged sections, and telling a pin that was taken off from one that ran out.

`stet prove --thorough` checks the proofs, and `stet test --thorough --scripts` runs the tests. The rest of this section has the detail.

### What's proved
These hold of **every page,** for any stories, layout and moment:
- No story appears twice, before its release, after its withdrawal, or without a picture that its slot needs. Each is the stored story, as it stood when the page was made.
- Without breaking news, every unexpired pin is shown in its slot, unless its story is embargoed or withdrawn, or lacks a picture that the slot needs.
- A released breaking story is in the top slot, or in a banner if that slot can't show it.

These hold of **the page that `PAGE` and `PREVIEW` show:**
- Without breaking news, every story that isn't pinned meets its section's rules, and a slot is empty only if every story that it could take is elsewhere on the page.
- With breaking news, no other story moves up, and at most one leaves the page. That one may be a pinned story.
- A preview is the page that anyone would get for the same moment right after `PUBLISH`. Until then, nothing that's done to a draft changes the live page.
- If there was no breaking news, `BREAKING` and then a plain `LIFT` leaves the page as it was.

`BREAKING`, `LIFT` and `PURGE` make their page from a shortlist of the stories, to save memory. That it's the same page is only tested.

These hold of **the commands:**
- Only `PUBLISH` and `LIFT to=` change the live layout.
- A lift ends breaking news and restores the latest edition's pins. A pin that hasn't expired or been withdrawn is never removed, moved or shortened by it.
- `LIFT to=` makes the next edition, which differs only by pinning the breaking story as asked, and both are in the lifter's name. No lift changes any draft.
- `LIFT to=` is refused exactly when there's no breaking news, the slot doesn't exist or needs a picture that the story lacks, the pin would end before it could be seen, or an earlier pin wouldn't be restored.
- `PUBLISH` makes your draft live just as it is.
- `PUBLISH` is refused exactly when you have no draft, or it would replace an edition that you didn't mean to. You mean the one that you name with `over=`, or else the one that your draft started from. The check is proved, but passing your `over=` to it is only tested.
- `FILE`, `AMEND`, `WITHDRAW` and `BREAKING` save what was asked. `FILE` is refused only if the slug is taken or the desk holds 20,000 stories. The others are refused only if the story is missing, if it's withdrawn (`AMEND`, `BREAKING`) or if it isn't released (`BREAKING`).
- A new draft has the live sections, and just those live pins that haven't expired or been withdrawn. Editing it doesn't change its record of the layout that it started from.
- An accepted `PIN` or `UNPIN` changes only the slot that it names, except that `PIN` removes that story's earlier pin. `SECTION` and `DROP` change no pin.
- No command changes another editor's draft, or a story that it doesn't name, except that `PURGE` removes stories. It removes only withdrawn or old ones, and none that's breaking, pinned, or pinned in the layout that a draft started from.
- Only `BREAKING` and `LIFT` change the breaking news, except that it ends when its story is withdrawn or embargoed again.
- No reply depends on another editor's draft, apart from what `PURGE` keeps and counts (see NOTES.md). That says nothing of how long a reply takes.
- A connection's lines are carried out only after a sign-in, and in that editor's name.

These hold of **a `MERGE` that succeeds,** apart from the order of sections and the gap below:
- No published change is undone. The draft differs from the live layout only where you changed a section, a setting or a pin. Every other live pin stands, with its editor.
- A pin that `LIFT to=` made since your draft started counts as published, even if the story was already pinned just so, until it expires or the story is unpinned or withdrawn.
- Each change of yours is kept or listed as dropped, and none is dropped unless you named the live edition.
- The draft then starts from the live edition, and has at most 30 sections.

Those rules cover a pin that was taken off and whose time is now up, once it's been found. Finding such pins, and telling them from those that ran out, is only tested.

That the merged layout has at most one pin for each story, each in a slot that exists, is checked on every merge.

These hold of **every change that's saved,** and are also checked as the server runs: a withdrawn story stays withdrawn until it's purged, a pinned or breaking story isn't purged, a new live layout gets the next edition number, and a change to the breaking news leaves the live layout alone, except to pin the story that's lifted.

### Where the proofs stop
They start from a parsed command and a given time, and end at the page, before it's printed. They leave out the refusals for want of memory or disk. They cover the calls that return, and take the store's word that it keeps what it's given and discards a refused change. Some assume that each story is stored under its own slug, and that no pinned or breaking story is missing. That's proved for a desk that began empty, but a data folder isn't checked for it at startup.

### What's only tested
The tests check these, and no proof covers them:
- Parsing, printing, checking a token, and reading the clock, including times with a fraction of a second and a clock that's set back.
- That a page's slots come in the layout's order. Above, "top" and "up" go by the page's own order.
- The ranking of stories, which slot a displaced story lands in, what fills the gap that a breaking story leaves, and every line of `WHY`.
- What `SECTION`, `DROP` and `DISCARD` do, when a change to a draft is refused, and that `PURGE` removes all that it should and keeps what's on the page.
- What `CHANGES` lists, which changes clash, when `MERGE` is refused and what `ERR clash` lists, and the order of the merged sections, including that neither side's new order is undone and that a newly published section keeps its place.
- Which code a refused `LIFT to=` gets, and that a crash never parts its lift from its pin.
- Editors acting at once, that confirmed changes survive a crash, and that `WITHDRAW` and a plain `LIFT` work when the disk or memory is full, whatever purges or queries others have sent. So do `PURGE` and `BREAKING` when memory is full.
- That the parts of a large `PURGE` add up to its reply. The proofs are of each part by itself.

src/agreement.tests compares the desk with a plain model, for two editors and every command that writes. The scripts in test/ run the built server at its limits, and with its memory short or full, alone and beside a crowd of queries.

## Limits
The desk holds 20,000 stories, and a page has up to 30 sections of 20 slots. At that size a page takes about 40 ms, or nearly a second if every name and list of topics is as long as it can be. The largest `MERGE` takes about 0.1 s.

Give it 256 MB of memory. `PAGE`, `PREVIEW` and `WHY` set aside 6 KB for each story, and get `ERR full` if that much can't be had within 30 s. A client that closes its sending side may get that refusal without the wait. An open draft of the largest page takes about 0.4 MB. With under about 64 MB the desk may fill up before it has 20,000 stories. If it's restarted with less memory than it was filled with, `LIFT` and `PURGE` may fail until it's given more.

Each open connection takes about 20 KB, which isn't counted in the memory that's kept for `LIFT`. With the largest page and memory full, 64 MB leaves room for 400 of them. Thousands of connections that never sign in can leave no memory for pages.

On a full disk, the space that's kept in reserve is for `WITHDRAW` and a plain `LIFT`. Purges can then remove at most 5,000 stories between them, and fewer if there were purges or editions before the disk filled. A `PURGE` that reaches the limit stops early and says so. After that, `PURGE` and `PUBLISH` get `ERR down` until the disk has room. `LIFT to=` never uses the reserve, so it gets `ERR down` from the start.

After a crash, a data file that has been cut short is accepted, and the desk starts with what's left of it. After a clean stop, such a file is refused.
