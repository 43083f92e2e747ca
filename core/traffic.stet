// The links that a packet can take, and the classes of traffic that compete for them.

pub type Link = broadband | cellular

// From the most important to the least: the registers, online orders and alarms, mail and
// bookkeeping, and what can always wait, such as backups and guest Wi-Fi.
pub type Class = sales | orders | office | bulk
