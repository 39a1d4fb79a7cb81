// A file that shows every column and event. Its dates are fixed, so that it never contradicts a
// copy that was imported on an earlier day.
pub const example_file = """
  Reference,Date,Event,Price,Address,Apartment,Neighborhood,Agent,Accepted
  EX-1,2026-03-02,posted,450000,1 Example Street,,Example Park,Pat Example,
  EX-1,2026-04-15,price,435000,,,,,
  EX-1,2026-05-20,fell through,,,,,,2026-05-04
  EX-1,2026-06-01,withdrawn,,,,,,
  EX-2,2026-06-22,posted,435000,1 Example Street,,,Sam Example,
  EX-2,2026-08-14,sold,425000,,,,,
  EX-3,2026-09-01,posted,280000,3 Example Street,Apt 2,Example Park,Pat Example,

  """
