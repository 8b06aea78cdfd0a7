# The Next Book to Hear

This is a talking-book catalog for someone who listens to the page as well as to the books. You tell it which mystery you've finished, and it suggests the next recording with the same detective, or plans your next five. It steers you around spoilers and unrecorded volumes, and all of it works from the keyboard. Its 19 books and everyone in them are invented, so there's no audio to play.

## Get a suggestion and a plan

You need Stet, and Node 22.15 or later. Run this in the project's folder, and open http://127.0.0.1:8080 in a browser that hasn't been there before.

    stet run

Suppose that you've just finished *The Wolf Note*. If you have no screen reader, press **R** first, and the page reads aloud. If your screen reader keeps single letters for itself, hold Alt and Shift with each of the letters in bold.

1. Press **G**, type `wolf`, and press Enter. The page goes to *The Wolf Note*, and says "You haven't heard this."
2. Press **M** to mark it. The page says "The Wolf Note is marked as heard. Now following Ida Lark."
3. Press **N** for your next book. The page says "Hear next: Eighty-Seven Keys", and gives its reason: "Ida Lark is on the case. It's the sequel to The Wolf Note."
4. Press **P** for your plan. The page says "5 books, 33 hours 35 minutes.", and lists them. Tab to **Copy this list** and press Enter, and you have this to paste into an order:

```
1. Eighty-Seven Keys. Read by June Sato, in 7 hours 30 minutes.
2. A Duet for Strangers. Read by June Sato and Ruth Adeyemi, in 9 hours 40 minutes. Spoiler warning: hear this only after Eighty-Seven Keys.
3. Left Luggage. Read by Peter Varga, in 4 hours 45 minutes. This is a detour. You can skip to story 2, Snow on the Line, and play on from there.
4. The Midnight Connection. Read by Peter Varga, in 8 hours 50 minutes. Spoiler warning: hear this only after Left Luggage.
5. Small Catches. Read by Colm Brandt, in 2 hours 50 minutes. This is a detour.
```

From there, mark each suggestion to get the next one, or press **E** to explore its sequels, crossovers and narrators. **K** lists every key.

## What is proved, and what is only tested

Every rule of the page is below, in one of two lists under its subject.

- **Proved** rules hold for every history and whatever is set aside, whenever the call returns. The proofs are about the functions that decide, and take the catalog's tables on trust, including which stories give away which endings.
- **Only tested** rules have been tried on examples, and many on generated sessions too. That the page draws, speaks and saves what was decided is always only tested.

A few things are checked as the page runs: that a saved history or trail names only things in the catalog, that the trail's position is one of its stops, and that indexes and sums are in range.

### Your history

**Proved**
- A story counts as heard only if you marked it, or a book that contains it. So a collection counts as exactly the stories inside it, and a new listener has heard nothing.
- You can mark any book, even an unrecorded one. Marking or unmarking adds or removes that entry alone, so you keep a story that you also heard elsewhere.
- Clearing the history removes every entry, and changes neither what you follow nor what's set aside.

**Only tested**
- A first visit has an empty history, at any address, and follows Marian Teague.
- While the history is empty, **Hear next** says so just after **Not for me**, and has a button there that opens Find, **Find a book you've finished**. Read aloud reads both with the suggestion.
- Each change is announced, kept in the browser, shared by its tabs and undone by U. Two tabs that act at once keep both changes. Once another tab has made a change, there's nothing to undo in this one.
- A saved history that can't be read counts as empty, and **Hear next** and **Your history** say "Your saved history couldn't be read. Please mark your books again." That lasts until you mark something, set a book aside or choose what to follow, when the old text is moved to the key "listener.unread".

### Spoiler warnings

**Proved**
- A suggestion has a warning exactly when playing it would tell the ending of a story that you haven't heard, and the warning names every such story. That includes a story whose book you've set aside, an unrecorded one that you might read in braille, and one that its own collection reads too late.
- An unfinished book in the catalog's lists has a spoiler tag in just those cases, and "You can hear it in…" warns you too.
- A warning reveals no plot. It's one fixed sentence around the spoiled stories' titles, each said once, with only commas and "and" between them. The note on a held-back book and the plan's "hear this only after" are fixed sentences around titles too.
- "Remind me how it ended" gives just the endings that a book takes for granted and that you've heard.

**Only tested**
- A book's own screen has its warning. The trail, your history's entries and "You last heard" aren't suggestions, so their links have no tags.
- No ending is drawn or spoken except by a reminder. The tests look for any three words in a row from any ending.
- The titles and blurbs give nothing away. That's the writer's judgment, with a rough test for shared words.

### What you follow

You follow a detective, a narrator or a series. Until you choose one, the page guesses at a detective.

**Proved**
- A detective's books are exactly those with a story of theirs, a narrator's are all that they read, alone or with someone else, and a series' are its volumes.
- No mark or unmark changes what you chose, or makes the page's guess count as your choice.
- Marking the suggestion, or checking or clearing one story of a collection, never changes what you follow.

**Only tested**
- You choose in the **Following** list or by a **Follow** button, and that lasts through reloading, until you choose again or undo it. To keep the detective whom the list already shows, press **Follow** on their screen. A detective who was saved by an earlier version counts as not chosen.
- Until you've chosen, marking another book that hasn't your detective follows that book's detective, and says so. Removing your only book with your detective follows the detective of your latest entry, or Marian Teague if there's none.

### Setting a book aside

**Proved**
- You can set aside just the books that you haven't finished. That changes nothing else, and nor does bringing it back. A mark brings back just the books that are then finished.
- A set-aside book is never suggested or planned.
- Setting aside a collection gives up no story. Setting aside any other book **gives up** its story.

**Only tested**
- **Not for me** is on Hear next, on the book's screen and in your plan. **Bring it back** is on its screen, and on Your history under **Set aside**, which is in the order of publication. X on a finished book says that you've already heard it.
- "You can hear it in…" never names a set-aside book.

### The suggestion

A recording is **safe** if it spoils nothing but stories that you've given up. The series that you heard last is **due** first, and then the rest as they were published. A **stand-in** has a story from an unrecorded book that you follow. A **detour** leaves what you follow, for a story that a later book would spoil.

**Proved**
- A suggestion is a recorded book, with an unheard story that you haven't given up.
- There's a suggestion while any edition has a recording of an unheard story from what you follow, unless you've given up that story, or set aside that edition or the followed book that has it.
- If what you follow has a safe recording that isn't set aside, with something new that you haven't given up, the suggestion is safe. That recording isn't put off for a detour, or for a book that's due after it.
- A stand-in or a detour really has such a story. You haven't given it up, or set aside the book that it's for.
- You're never sent on a detour to a later volume while an earlier one of that series is a safe detour on your route too.
- Once you've caught up, you're never told that you've heard every recording while there's one that you haven't.

**Only tested**
- The proofs about suggestions and gaps take three things from the code: which of a collection's stories belong to your detective, which series you heard last, and that the catalog is in order of publication.
- A stand-in waits its turn. A spoiler is put off while any detour could help, so taking every suggestion never spoils a story that you could have heard first and haven't given up.
- When nothing safe is left, a book that spoils only unrecorded stories comes first. A story whose recordings are all set aside counts as unrecorded there.
- The reason that's given for a suggestion is worded truly.
- Once you've caught up, Hear next lists the set-aside books of what you follow. If they're why you caught up, it says "there's nothing more on record that you haven't set aside".

### The books that it passes over

Hear next lists these **gaps** under "What this skips, and why".

**Proved**
- Every unfinished earlier volume of the suggestion's series is a gap. Any other gap is an unfinished book from what you follow, and isn't set aside. Unless the suggestion is a stand-in or a detour, those others are exactly the books that were due before it.
- Each gap's reason is true: the book is unrecorded for the cause given, or is held back, or is set aside, or isn't part of what you follow.
- A held-back book is on your route, and would spoil a story that you haven't given up. Its note names just those stories.
- Once you've caught up, the gaps are exactly the books that have something left for you and aren't set aside, and all are unrecorded.

**Only tested**
- Set-aside volumes are listed first, and no gap is listed twice. A stand-in or a detour lists the books that it puts off.
- The suggestions bring you to each held-back book in the end.

### Your plan

**Proved**
- Each row is the suggestion that you'd get after marking the rows before it, with the same story to skip to, and is a detour just when that would be. There are five, unless you'd catch up sooner.
- Books may arrive in any order, so a row has a warning exactly when it would spoil a story that you haven't heard yet. Its warnings name each such story, or an earlier row that holds it.
- The copy has every one of those warnings, and has each row's story to skip to after its book's title.

**Only tested**
- The plan marks each row just as **Mark as heard** would, and its count and total length are right.
- "Hear this only after" names the first row with each story, once, in the plan's order. The usual warning follows for any other stories, and nothing is added to those two sentences.
- The copy is plain text, with each book's warnings and story to skip to on its own line. The page says whether it was copied.

### Which story to skip to

In a suggested collection, you're **there for** a story that you haven't heard or given up, if it's the missing volume of a stand-in, or one that a detour's later book would spoil. Otherwise you're there for any such story with your detective, or any at all if you follow a narrator.

**Proved**
- You're sent to the first story that you're there for, by its true number, unless it begins the collection. The one exception is that you're never told to skip an unheard story whose ending any story gives away, even one that you've given up.
- The suggestion's warning names every unheard story whose ending you'd be told in the rest of that collection.
- Playing a suggestion as you're told to and then marking it never costs you a warning. If you had really heard every marked story that could be spoiled, that's still so, and every book's warning covers all that you haven't really heard. The same goes for the plan's rows, taken in order.

**Only tested**
- Hear next says after its reason, "You can skip to story 2, Snow on the Line, and play on from there." Only the plan and its copy also have that sentence, and only for a row with a story to skip to. Lengths and warnings are for the whole collection.
- Just two stories ever keep the sentence out, *The Herring Alibi* and *Snow on the Line*.
- A row may skip one of those because an earlier row has it, and then says "hear this only after" that row. If it arrives first, its skip spoils no more than its whole book would.

### Links and the trail

**Proved**
- A book's sequels are exactly the later volumes of its series. "Books that would spoil this one" is exact too, and so are the tags "heard" and, on an unfinished book, "not recorded" and "set aside".
- Following a link never loses the stops behind you. Retracing the trail loses none at all, and nor does a link to where you are.

**Only tested**
- Every link works without a mouse. On all 35 screens Tab reaches every link, and Enter puts the focus on the heading that its words name. The arrows and Enter reach every name in Find.
- Each tab has its own trail. Going somewhere new from an earlier stop replaces the later stops. The browser's own Back counts as that, if it returns to a stop that has since been replaced.
- An address that names nothing is no stop, so B and **Back** return from it to the present one.

### Keys, the focus and Read aloud

| To | Press |
|-|-|
| Go to the next book to hear, or explore it | N, E |
| Go to your plan | P |
| Mark or unmark a book, or undo a change | M, U |
| Set a book aside, or bring it back | X |
| Jump to a book's sequels, crossovers or voices | S, C, V |
| Go back or forward on the trail, or to its list | B, F, T |
| Go to all the books, your history, or a name | A, H, G |
| Turn reading aloud on or off, or list the keys | R, K |

**Only tested**
- Tab and Enter reach everything, and each letter also works with Alt and Shift. Use those in the **Following** list, where a single letter picks a name. **Keys** can turn the single letters off.
- The key that opens Find does nothing more until you let it go.
- Marking a book, setting it aside or bringing it back never loses the focus.
- Closing a dialog returns the focus to where it was. It goes to the heading instead if it has nowhere to return to, or if the screen or anything that's read with its heading changed meanwhile.
- **Read aloud** speaks whatever you move to, and names each control truly. It answers every shortcut, reads a heading or a changed suggestion with its warning, and says when a change couldn't be saved. To hear a heading again, press the letter that goes to it.
- A key or a click cuts the voice short. A held key leaves it talking, unless its repeats move the focus or change a field.

### Zooming in

**Only tested**
- Whenever the focus goes to a heading, it and the warning under it are in view, in windows down to 480 by 235, and clear of any notice where there's room. The page stays as near its top as that allows, even after the browser's Back. The plan's warnings belong to its rows, so you may have to scroll to those.
- A small window shows only the newest notice and any errors. While Find is open there, that notice is one line at the top, where it can't cover the names.
- Find's names wrap, so the highlighted one can be read whole, with its tags.

## Known limits

- **An old history is taken as it stands.** The first version began with *The Salt Ledger* marked, and a later one could tell you to skip *The Herring Alibi* or *Snow on the Line*. A history from then may count those as heard, and you get no warning for them. You can remove an entry under **Your history**.
- **Mark as heard marks a whole collection, even after a skip,** since the page can't know what you played. The stories that you were told to skip then count as heard, and aren't suggested again. If you skip others by yourself, you lose their warnings too. To avoid either, check just the stories that you played, on the collection's screen.
- **In the smallest window, a notice can cover a warning until it goes.** At 480 by 235 there's no room for a heading, a long warning and a long notice together.
- **Nobody has tried the page with a real screen reader,** or in any browser but Chromium. The tests check the words that Read aloud is given, and not the sound.

## The code

The page is written in Stet, whose pages are experimental, and has no server.

    stet run --watch    # serves it, and reloads it as you edit
    stet prove
    stet test
    stet release        # writes the site to site/dist

In site/src, catalog/ has the books, rules/ has the decisions and their claims, and words/ turns those into sentences. Only state/ and views/ know that there's a page.

- `Listener`, in rules/listener.stet, is all that's saved about her, and every change to that is one of its methods. Most rules take a listener. The warnings in rules/spoilers.stet take only her history, so that they can't depend on what's set aside.
- The endings are private to rules/endings.stet.
- state/focus.stet has all the code that moves the focus or scrolls the page, though each dialog says where its own focus starts.
- Tests are beside what they test. Those at the top of site/src are about the whole page, and sessions.tests compares generated sessions with a plain list of what was marked. They share helpers.tests and rules/samples.tests.

It uses Stet's look, icons, dialog, toasts, shortcuts, combobox and undo. It leaves out:
- data_table and tree_view, since short lists of plain links are quicker to hear, and need no keys of their own.
- The Select in menus, since the options are plain text, which the browser's own select handles.
- tabs and tooltips, which would hide things from someone who reads straight down the page.
- The look's `shell`, since its bar at the bottom of a phone would be far from its place in the reading order.
