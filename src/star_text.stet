// How stars are written on the screen.
import ./progress { Stars, max_stars }

pub fn shown_stars(count: Stars) -> Text { "★".repeat(count) + "☆".repeat(max_stars - count) }

pub fn shown_total(stars: [Stars]) -> Text { "★ {stars.sum()}/{stars.size * max_stars}" }
