import icons { Icon }
import locale
import time { YearMonth }

// A heading that names the month, with links to the months on either side of it.
pub view MonthPicker(month: YearMonth, prefix: Str = "") {
  <div class="row month">
    <h2>"{prefix}{locale.date(month.first_day(), :month_and_year)}"</h2>
    if month.plus_months(-1) is some(earlier) {
      <a class="button ghost icon" href="?month={earlier}" aria-label="Previous month">
        <Icon name={icons.chevron_left}/>
      </a>
    }
    if month.plus_months(1) is some(later) {
      <a class="button ghost icon" href="?month={later}" aria-label="Next month">
        <Icon name={icons.chevron_right}/>
      </a>
    }
  </div>
}
