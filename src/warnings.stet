// What a replica warns organizers of.
import ./booking { Booking }

// `double_booked` has each slot in which two or more talks stand.
pub data Warnings { double_booked: Map<Text, Booking> = Map() }
