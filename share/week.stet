// What a site sells on each day.
import time
import ./load { Day, day_count }

pub type DailySales = Int where 0 <= it <= 9_999, "Enter the items sold a day, from 0 to 9,999."

// One figure that stands for every day, so it can't be 0. The samples use one, and it's all that an
// older release saved.
pub type SingleFigure = Int where 1 <= it <= 9_999

// Monday is first.
pub data Week { sales: List<DailySales> }
  where sales.size == 7 and sales.any(items => items > 0), "At least one day has to sell something."

pub fn Week.all_alike(sales: SingleFigure) -> Week { Week { sales: List.filled(7, sales) } }

pub fn Week.on(self, date: time.Date) -> DailySales { @sales[date.weekday() - 1] }

// What a site sells on a visit's seven use-by days, which take in each weekday once. A closed date
// keeps its usual figure, since it may be reopened after the visit.
pub data Outlook {
  usual: List<DailySales>,
  is_closed: List<Bool> = [false, false, false, false, false, false, false],
} where usual.size == day_count and is_closed.size == day_count

pub fn Outlook.all_alike(sales: SingleFigure) -> Outlook {
  Outlook { usual: List.filled(day_count, sales) }
}

pub fn Outlook.sales_on(self, day: Day) -> DailySales {
  if @is_closed[day] { 0 } else { @usual[day] }
}

pub fn Outlook.is_shut_on(self, day: Day) -> Bool { @sales_on(day) == 0 }

// The figures in a week's order, for a visit on this date.
pub fn Outlook.by_weekday(self, date: time.Date) -> List<DailySales> {
  List.filled_by(7, weekday => @usual[(weekday + 8 - date.weekday()) % 7])
}

pub fn date_of(visit_date: time.Date, day: Day) -> time.Date {
  visit_date.plus_days(day) else panic("the calendar has ended")
}
