import ../helpers { day }
import ./words

test "a rule is read as the repeat that it means" {
  (text, meaning) = each(
    ("FREQ=DAILY;INTERVAL=3", "every 3 days"),
    ("FREQ=DAILY;BYDAY=MO,TU,WE,TH,FR", "every weekday"),
    ("freq=weekly;", "every Wednesday"),
    (
      "FREQ=WEEKLY;INTERVAL=2;WKST=SU;BYDAY=SU,WE",
      "every 2 weeks on Wednesday and Sunday with weeks starting Sunday",
    ),
    ("FREQ=WEEKLY;INTERVAL=2;WKST=SU;BYDAY=MO,WE", "every 2 weeks on Monday and Wednesday"),
    ("FREQ=MONTHLY", "every month on the 6th"),
    ("FREQ=MONTHLY;BYMONTHDAY=6,-1", "every month on the 6th and the last day"),
    ("FREQ=MONTHLY;BYDAY=+1WE,-1FR", "every month on the first Wednesday and the last Friday"),
    ("FREQ=MONTHLY;BYDAY=WE;BYSETPOS=3", "every month on the third Wednesday"),
    ("FREQ=MONTHLY;BYDAY=MO,TU,WE,TH,FR;BYSETPOS=-1", "every month on the last weekday"),
    ("FREQ=YEARLY;BYMONTH=1;BYDAY=1WE", "every 12 months on the first Wednesday"),
  )
  expect read(text, day("01-06")).map(rule => words.pattern(rule.repeat)) == meaning
}

test "a rule that can't be matched exactly is refused" {
  text = each(
    "FREQ=HOURLY",
    "FREQ=WEEKLY;BYMONTH=1",
    "FREQ=DAILY;INTERVAL=2;BYDAY=MO",
    "FREQ=DAILY;INTERVAL=0",
    "FREQ=MONTHLY;BYDAY=-2MO",
    "FREQ=MONTHLY;BYDAY=2FR;BYMONTHDAY=13",
    "FREQ=YEARLY;BYDAY=1WE",
    "FREQ=YEARLY;BYMONTH=1,7",
    "FREQ=DAILY;COUNT=0",
    "",
  )
  expect read(text, day("01-06")) is none
}
