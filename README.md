# The Next Book to Hear

A talking-book catalog for someone who listens to the page as well as to the books. She has finished a mystery and wants more of its detective, who turns up in four series. The page suggests one recording, says which volumes that skips and why, plans her next order of five, and keeps a trail that she can retrace. Its 19 books and everyone in them are invented, so there's no audio to play.

It's written in Stet, and has no server. Stet's pages are experimental.

    stet run --watch    # serves it at http://127.0.0.1:8080, with Node 22.15 or later
    stet prove
    stet test
    stet release        # writes the site to site/dist

## Using it

A first visit has an empty history, at whatever address it begins, and follows Marian Teague. While the history is empty, **Hear next** says so just after **Not for me**, and has a button there, **Find a book you've finished**. Read aloud reads both with the suggestion. The button opens Find, which takes you to the book so that you can mark it.

A visit whose saved history can't be read begins the same way, but **Hear next** and **Your history** say "Your saved history couldn't be read. Please mark your books again." That lasts until you next mark something, set a book aside or choose what to follow, when the old text is moved to the key "listener.unread".

Mark the suggestion as heard to get the next one, or explore a book for its sequels, crossovers and narrators. You can follow a detective, a narrator or a series. **Read aloud** has the browser speak whatever you move to, if you have no screen reader. A key or a click cuts it short. A key that's held leaves it talking, unless its repeats move the focus or change a field. To hear a heading again, press the letter that goes to it.

Tab and Enter reach everything, and these letters are quicker. Each also works with Alt and Shift, for screen readers that keep single letters for themselves. In the **Following** list a single letter picks a name, so use Alt and Shift there. **Keys** can turn the single letters off.

| To | Press |
|-|-|
| Go to the next book to hear, or explore it | N, E |
| Go to your plan | P |
| Mark or unmark a book, or undo a change | M, U |
| Set a book aside, or bring it back | X |
| Jump to a book's sequels, crossovers or voices | S, C, V |
| Go back or forward on the trail, or to its list | B, F, T |
| Go to all the books, your history, or a name | A, H, G |
| Turn reading aloud on or off, or list the keys | R, K |

The key that opens Find does nothing more until you let it go. Keys that you hold after that repeat as usual.

Closing a dialog returns the focus to where it was. If the screen changed meanwhile, or anything that's read with its heading did, the focus goes to the heading instead, and Read aloud reads it with its warning. It also goes there if it has nowhere to return to.

### Zooming in

Whenever the focus goes to a heading, it and the warning under it are in view, in windows down to 480 by 235. The page stays as near its top as that allows, even after the browser's Back. A notice doesn't cover them where there's room for all three, and a small window shows only the newest notice and any errors. The plan's warnings belong to its rows, so you may have to scroll to those.

Find's names wrap, so the highlighted one can be read whole, with its tags. While Find is open in a small window, a notice is cut to one line at the top, where it can't cover the names.

### Setting a book aside

**Not for me** sets aside any book that you haven't finished. It's on Hear next, on the book's screen and in your plan. **Bring it back** is on its screen, and under **Set aside** on Your history. Finishing it by any marks brings it back too, and clearing the history doesn't. Like a mark, each change is announced, saved, shared by tabs and undone by U. It never changes what you follow or have heard.

- A set-aside book is never suggested, planned or named in "You can hear it in…", and its links have the tag "set aside".
- Setting aside any book but a collection gives up its story. Nothing is suggested just for that story's sake, and no book is held back to protect it. A book that spoils only given-up stories comes in its turn, with its warning.
- Setting aside a collection gives up no story. A story whose recordings are all set aside is protected as an unrecorded one is.
- "What this skips, and why" lists a set-aside book only if it's an earlier volume of the suggestion's series, and lists those first. Once you've caught up, Hear next lists the set-aside books of what you follow.

### Your plan

**Your plan** numbers the five books that Hear next would give if you marked each in turn, or fewer if you'd catch up sooner. **Copy this list** copies it as plain text, for an order.

Books may arrive in any order, so its warnings go by what you've really heard. If a book would spoil stories that earlier rows hold, it says "hear this only after" the first row with each. The usual warning follows, for any other stories that it would spoil.

### Which story to skip to

If the suggestion is a collection, and the first story that you're there for isn't its first, Hear next says after its reason, "You can skip to story 2, Snow on the Line, and play on from there." You're there for a story that you haven't heard or given up, and that is:

- the missing volume, if the collection is a stand-in;
- one that the later book would spoil, if it's a detour;
- otherwise one with the detective whom you follow, or any story if you follow a narrator.

A row of the plan has the sentence that Hear next would have once you'd marked the rows before it, and so does its line in the copy. The book's own screen doesn't have it. Lengths, warnings and **Mark as heard** are still for the whole collection.

**The sentence is left out if it would pass over an unheard story whose ending any story in the catalog gives away,** even one that you've given up. In a collection, those are *The Herring Alibi* and *Snow on the Line*. So if you follow Tom Baptiste, you're only told to skip to the second story of *Small Catches* once you've heard its first.

**Mark as heard marks the whole collection, since the page can't know whether you skipped.** The stories that you were told to skip then count as heard, and aren't suggested again. If you skip others by yourself, you lose their warnings too. To avoid either, check just the stories that you played, on the collection's screen.

## The rules that it keeps

The proofs are about the functions that decide, and hold for every listening history and whatever is set aside, whenever the call returns. They take the catalog's tables on trust, including which stories give away which endings. That the page draws, speaks and saves their answers is only tested. What's checked at run time is that a saved history or trail names only things in the catalog, that the trail's position is one of its stops, and that indexes and sums are in range.

**If you play what you're told to and then mark it, no story that you haven't really heard is spoiled without a warning.** It's proved that if you've really heard every marked story that could be spoiled, that's still so once you've played a suggestion from the story that it gives and marked it. It's also proved that every book's warning then covers all that you haven't really heard. Both hold for the plan's rows if you take them in order. A row may skip such a story because an earlier row has it, and it's only tested that it then says "hear this only after" that row. An earlier version could tell you to skip *The Herring Alibi* or *Snow on the Line*, so a history from then may count them as heard.

**A story counts as heard only if you marked it, or a book that contains it.** It's proved that this is just what "heard" means, that a new listener has heard nothing, and that marking or taking back an entry adds or removes that one alone. That a first visit starts from that listener is only tested, and so are the notice of an unreadable history, Undo, clearing, reloading and two tabs that act at once. Those tests include whole generated sessions, which compare the history, warnings, tags and endings with a plain list of what was marked. A saved history is taken as it stands. The first version of the page began with *The Salt Ledger* marked, so a history from then may list it though you never heard it, and *Low Tide at Noon* then comes with no warning. You can remove it under **Your history**.

**Hearing a collection counts as hearing exactly the stories inside it.** It's proved that marking a book adds its stories and no others, that marking one story adds only that one, and that taking a book back keeps just the stories that were also heard elsewhere.

**A book that spoils an unheard one is never suggested without a warning.** It's proved that a suggestion has a warning exactly when playing it would tell an ending before that story has been heard, and that the warning names every such story. That covers a collection that reads its own stories in the wrong order. It's proved that an unfinished book in the catalog's lists has a spoiler tag in just those cases, and that the sentence "You can hear it in…" warns you of a spoiler too. The trail, your history's entries and "You last heard" aren't suggestions, so their links have no tags. The book's own screen still warns you.

**Nor is one planned or copied without a warning.** It's proved that a row of the plan has a warning exactly when it would spoil a story that you haven't really heard, and that its warnings name each such story or an earlier row that holds it. The copied text is proved to contain every one of those warnings. It's only tested that each is on its own book's line, and that "hear this only after" names the first row with each story, once, in the plan's order.

**The plan is exactly what Hear next would give you, in order.** It's proved that each row is the suggestion that you'd get after marking the rows before it, that it's a detour just when that would be, and that there are five unless you'd catch up sooner. That the plan marks each row just as **Mark as heard** would is only tested, and so are its count and total length.

**A book that you set aside is never suggested or planned, and never counts as heard.** It's proved that no suggestion or row is a set-aside book, and that a suggestion always has an unheard story that you haven't given up. It's proved that setting aside or bringing back changes that one book and nothing else, that a finished book can't be set aside, and that a mark brings back just the books that are then finished. That "You can hear it in…" names none is only tested, and so are the lists headed "Set aside", what's said once you've caught up, and that clearing the history brings nothing back.

**The story that you're sent to has that number, and you haven't heard it. You never skip past one that you're there for.** Both are proved for the story and number that the page chooses. That the sentence says that number and title is only tested. It's proved that you're always sent to the first story that you're there for, unless it begins the collection or comes after an unheard story that any story gives away, and that you never skip one of those. That only two stories ever keep the sentence out is only tested. It's proved that the suggestion's warning names every unheard story whose ending you'd be told in the rest of that collection.

**The plan and its copy send you to the same story as Hear next would.** It's proved that each row has the story that you'd be sent to after marking the rows before it, or none if there'd be none, and that the copy has the row's sentence after its book's title. It's only tested that other rows have no such sentence, and that a row's skip spoils no more than its whole book would if it arrives before the earlier rows.

**The warning reveals no plot.** It's proved to be one fixed sentence around the spoiled stories' titles, each said once, with only commas and "and" between them. The note on a held-back book and the plan's "hear this only after" are proved to be fixed sentences around titles too. That the plan's warnings add nothing to those sentences is only tested. The endings are private to one file, which gives them out for "Remind me how it ended". It's proved to give just those that a book takes for granted and that you've heard.

That no ending is drawn or spoken otherwise is only tested. The tests look for any three words in a row from any ending, in the generated sessions, on every screen with nothing heard and with everything heard, and when a story is unmarked while its reminder is open. That the titles and blurbs give nothing away is the writer's judgment, with a rough test for shared words.

**Every link works without a mouse.** This is only tested. On all 35 screens, with an empty history and with one book heard, Tab reaches every link, and Enter on each puts the focus on the heading that its words name. The arrows and Enter reach every name in Find.

Below, a recording is safe if it spoils nothing but stories that you've given up. It's also proved that:
- A detective's books are exactly those with a story of theirs, a narrator's are all that they read, alone or with someone else, and a series' are its volumes. The twelve lists are also tested against ones written by hand.
- A suggestion is a recorded book that you haven't finished. While any edition has a recording of an unheard story from what you follow, there's a suggestion, unless you've given up that story, or set aside that edition or the followed book that has it.
- If what you follow has a safe recording that isn't set aside, with something new in it that you haven't given up, the suggestion is safe. That recording isn't put off for a detour, or for a book that's due after it. The series that you heard last is due first, and then the rest as they were published. That a stand-in waits its turn is only tested. A stand-in really has a story from an unrecorded book, and a detour has one that the other book would spoil. That story isn't given up, and the other book isn't set aside.
- You're never sent on a detour to a later volume while an earlier one of that series is a safe detour on your route too. That the route has every detour you need is only tested.
- Every unfinished earlier volume of the suggestion's series is among its gaps. Any other gap is an unfinished book from what you follow, and isn't set aside. Unless the suggestion is a stand-in or a detour, those others are exactly the books that were due before it.
- Each gap's reason is true: the book is unrecorded for the cause given, or is held back, or is set aside, or isn't part of what you follow. A held-back book would spoil a story that you haven't given up, and is on the route that the page has planned for you. Once you've caught up, the gaps are exactly the books that have something left for you and aren't set aside, and all are unrecorded.
- A book's sequels are exactly the later volumes of its series. "Books that would spoil this one" is exact too, and so are the tags "heard" and, on an unfinished book, "not recorded" and "set aside".
- Following a link never loses the stops behind you. Retracing the trail loses none at all, and nor does a link to where you are. But the browser's own Back counts as following a link, if it returns to a stop that has since been replaced.
- Marking the suggestion, or checking or clearing one story, never changes what you follow.
- No mark or unmark changes a detective, a narrator or a series that you chose, or makes the page's guess count as your choice. That the list and the Follow buttons record a choice, and that it outlasts reloading and clearing, is only tested.

These are only tested:
- Which of a collection's stories belong to your detective, which series you heard last, and that the catalog is in order of publication. The proofs about suggestions and gaps use the code's answers for those.
- The choice among spoilers when nothing safe is left, and that taking every suggestion never spoils a story that you could have heard first and haven't given up.
- That a stand-in or a detour lists the books that it puts off, that no gap is listed twice, and that the suggestions bring you to each held-back book in the end.
- The rest of the wording of the reasons.
- That Back from an address that names nothing returns to the present stop.
- That Read aloud answers every shortcut, reads a changed suggestion with its warning, names each control truly and says when a change couldn't be saved. That a held key doesn't silence it. That marking a book, setting it aside or bringing it back never loses the focus.
- That the key which opens Find never acts in it, however long it's held.
- That closing a dialog never loses the focus, and reads a screen that Undo, Back or another tab changed behind it.
- That a focused heading and its warning are in view, and clear of a notice. That's measured in Chromium, on every screen, at five sizes of window. That every name in Find can be read whole is measured at eight.
- That the page says whether the plan was copied. The refusal is tested with a stand-in for the clipboard.

Nobody has tried the page with a real screen reader, or in any browser but Chromium. The tests check the words that Read aloud is given, and not the sound.

## Where the brief was silent

- The series that you heard last comes first, and then the rest in the order of publication.
- A spoiler is put off while anything safe is left, even if that takes a detour to another detective's book. Of two safe detours in one series, the earlier volume comes first. An unrecorded book can be spoiled too, since you may read it in braille, and you can mark it as heard.
- A detective, a narrator or a series that you choose, in the **Following** list or by a **Follow** button, stays chosen until you choose again or undo the choice. That lasts through reloading and clearing the history. To keep the detective whom the list already shows, press **Follow** on their screen. A detective who was saved by an earlier version counts as not chosen.
- Until you've chosen, the page follows your marks. If you mark a book that wasn't the suggestion, and hasn't the detective you follow, it follows that book's detective and says so. If you remove your only book with the detective you follow, it follows the detective of your latest entry, or Marian Teague if there's none left. Checking or clearing one story of a collection never changes whom you follow.
- A held-back book's note names only the stories that it's held back for. Its warning still names the given-up ones too.
- Nothing stands in for a collection that you set aside, so following a narrator doesn't lead to someone else's reading of its stories.
- If you've only caught up because of what you set aside, Hear next says "there's nothing more on record that you haven't set aside". X on a book that you've finished says that you've already heard it.
- A book's own lists, such as "What to hear first", still show a set-aside book, with its tag. Set-aside books are listed in the order of publication.
- The history is kept in the browser and shared by its tabs. Once another tab has changed it, there's nothing to undo in this one. Each tab has its own trail. Going somewhere new from an earlier stop replaces the later stops, as a browser does. An address that names nothing is no stop, so B and **Back** return from it to the present one.

## The code

In site/src, catalog/ has the books, rules/ has the decisions and their claims, and words/ turns those into sentences. Only state/ and views/ know that there's a page.

It uses Stet's look, icons, dialog, toasts, shortcuts, combobox and undo. It leaves out:
- data_table and tree_view, since short lists of plain links are quicker to hear, and need no keys of their own.
- The Select in menus, since the options are plain text, which the browser's own select handles.
- tabs and tooltips, which would hide things from someone who reads straight down the page.
- The look's `shell`, since its bar at the bottom of a phone would be far from its place in the reading order.
