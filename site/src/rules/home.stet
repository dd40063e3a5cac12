// What the owner tells the page about her home.
import json { Json }
import ./battery { Battery, Energy }
import ./week { week_size }

pub const max_price = 999_000

// Thousandths of a penny, or a cent, for a kilowatt-hour. Some tariffs go below zero.
pub type Price = Int where -max_price <= it <= max_price

// One half hour of a typical week.
pub data Conditions is Json { use: Energy, sun: Energy, price: Price, export_price: Price }

pub type TypicalWeek = [Conditions; week_size]

pub data Home is Json { battery: Battery, week: TypicalWeek }
