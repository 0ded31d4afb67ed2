import locale
import time

// The day where the browser is.
pub fn today() -> time.Date { locale.local_date(Clock.now()) else time.date(Clock.now()) }
