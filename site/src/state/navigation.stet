// Which of the page's tabs is showing.
pub table Tab | label: Str {
  activities  | "Activities"
  calendar    | "Calendar and swaps"
  plan        | "Our plan"
}

pub var tab = Tab.activities

pub fn show(chosen: Tab) { @tab = chosen }
