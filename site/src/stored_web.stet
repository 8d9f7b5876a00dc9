// The place in the browser's storage where her web is kept.

pub const key = "web"

// What's there now, which needn't be this tab's web, or a web at all.
pub fn text() -> Text? { Storage.get(:unsent, key) }
