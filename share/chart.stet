// How many days the day-by-day chart shows at once.
pub const days_shown = 21
