# Reviews

## 2027-01-09, at 1d4ebac

One small bug, in the layout on a phone. I found no wrong figure, panic or slow case, and nothing that was lost without a warning.

### What I tried

All of it was on the built page, in Chromium.

- **The figures,** against a separate model with 60-digit distances: 150 families of up to 24 homes and 24 people, in four years each, with someone lifted about half the time. Homes were scattered, on a grid with many ties, on a line, almost on a line, or within a few km, and often shared an address. The host and its ties, the reunion, the turn, the balances, the cars, the totals for gold and silver, and copper's longest trip all agreed.
- **Editing:** bad and half-typed years, moves out of order, a double click on Save, shortcuts inside a form, odd names, removing a marked person and adding a namesake, reunions in 1850 and 2100, drops by mouse and by finger, drags off the map, and undo.
- **Saved work:** replacing a family and getting it back, opening a file twice, files that were cut short, inconsistent or from before reunions, unreadable storage, full storage (it warns), two tabs editing at once, and going Back to a page after another tab's change.
- **The largest family:** 24 homes, 24 people who move every year, and 251 reunions. Opening it, changing the year, lifting and saving each took under half a second.
- **Touch screens** from 320 to 412 px wide.

### Bugs

1. **On a touch screen narrower than 389 px, the page doesn't fit.** It's minor, since everything can still be reached.
   - Input: open the sample on a phone that's 360 or 375 px wide. In a test, that's `tab = open_blank_tab(); tab.add_touch_screen(); tab.resize(360, 740); tab.visit("/")`.
   - Right: the page fits the screen, as it does in a window of that width with a mouse. The ticket wants it to read well on a phone, and the project's own tests expect no overflow at 360 px.
   - Seen: `tab.overflows_horizontally(css("html"))` is true. The page is 389 px wide and slides sideways. **New family** runs from 260 to 389 px, so its end is cut off, and a person's form opens off center, against the right edge.

### For the owner to decide

README.md names each of these, so they aren't bugs, but each could hurt someone.

- **Should an empty home be able to host?** SPEC.md says "among the actual homes". Put one person at each of (100, 100), (700, 100) and (400, 600), and an empty Barn at (400, 270). The recommended host costs 1,166 km. A reunion at Barn costs 1,020 km, but Homes gives it no total to compare.
- **Should two homes at one address share cars?** With one person at Oak and one at Elm, both at (100, 100), a reunion elsewhere gives Oak 1 car and Elm 0. The note explains it, but if they drive separately, the plan is a car short.
- **Should a house that's drawn aside keep that offset when it's dragged?** With homes at (300, 300), (312, 306) and (296, 288), dragging the first 25 km west moved its address 61 km west. That applies to every year, so a past reunion there went from 344 to 556 km. Undo puts it back, until a reload.
- **Should a reunion count before it's held, or for someone who was entered after it?** In the ticket's family, a reunion recorded at Fir for 2030 already says "5 came" in that year, and changes its balances. Adding Flo, born at Oak in 2000, turns 2026's from 5 people and 1,900 km into 6 and 2,400 km, without asking whether she came.
- **Is room for 24 people enough?** It counts the dead too. With 24 people whose last year was 1950, nobody living can be added.
- **Should an unreadable family be harder to lose?** Under its notice, **Start my own** saves over it without asking. After a reload the notice is gone, and only the browser's tools can reach the text.
- **May names break mid-word on a phone?** At 360 px, People shows the sample's "Applega/rth" and "Millbroo/k". README.md allows that for People alone, but Homes also breaks "Southampton" and "Christchurch" at that width, and "Millbrook" at 320 px.
