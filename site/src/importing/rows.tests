import ../rules/builders { offered, repriced, sold, today, withdrawn }
import ./files { elm_file, file_of, rows_in }

fn reading_of(row: Str) -> Reading { rows_in(file_of([row]))[0].reading }

test "each event is read from the cells that it needs, and no others" {
  (row, event, place) = each<(Str, Event, PlaceName?)>(
    (
      " A1 , 2027-03-01 ,PRICE, $480k ,x,y,z,z,z",
      repriced(today, 480_000),
      PlaceName("x", apartment: "y"),
    ),
    ("A1,2027-03-01,Fell  Through,soon,,,,,2027-02-27", offered(today - 2, today), none),
    (`A1,2027-03-01,sold,"470,000"`, sold(today, 470_000), none),
    ("A1,2027-03-01,withdrawn,soon,,,,,soon", withdrawn(today), none),
  )

  expect reading_of(row)
    == :sound(Entry { reference: "A1", day: today, fact: :later(event, place) })
}

test "a row that can't be read says what to enter" {
  (row, message) = each(
    (",2027-02-01,withdrawn", "Enter the listing's reference."),
    (
      "A1,2027-02-01,reduced",
      "Enter one of these events: posted, price, fell through, sold, withdrawn.",
    ),
    ("A1,11/01/2026,withdrawn", "Enter the date in the form 2027-01-15."),
    ("A1,2027-02-30,withdrawn", "Enter the date in the form 2027-01-15."),
    ("A1,2027-03-02,withdrawn", "Check the date, which has to be between 1970 and today."),
    ("A1,1969-12-31,withdrawn", "Check the date, which has to be between 1970 and today."),
    ("A1,2027-02-01,sold", "Enter a price in whole dollars, such as 450,000."),
    ("A1,2027-02-01,fell through", "Enter the day the offer was accepted in the form 2027-01-15."),
    ("A1,2027-02-01,posted,5k,,Apt 2,Harbor,Ann Lee", "Enter the address."),
    ("A1,2027-02-01,posted,5k,1 Dock Road,,Harbor", "Enter the agent's name."),
  )

  expect reading_of(row) is :faulty(fault) and fault.reason == message and fault.as_written is none
}

test "a split price has the place that's past its pieces, and also what it says as written" {
  :faulty(fault) = reading_of("A1,2027-02-01,posted,500,000,5 Oak Road,,Elmwood,Cy Dunn")
    else panic("its price is too low")
  expect fault.likely_place == PlaceName("5 Oak Road")
  expect fault.as_written?.fact is some(:posted(it))
    and it.place == PlaceName("000", apartment: "5 Oak Road")
}

test "postings are taken first, and then events by date, with a day's sale before its withdrawal" {
  rows = rows_in(elm_file(more: ["A1,2026-12-01,sold,1k"]))
  expect rows.map(row => row.number) == [4, 2, 5, 6, 7, 3]
}
