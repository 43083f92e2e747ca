// The echoes and replies that tests give a router. They're built by hand and not by core/wire.stet,
// so a slip there can't change both the router and what it's tested with.

pub fn echo(id: u16) -> List<u8> { concat([[1], id.be_bytes()]) }

pub fn reply(id: u16, payload: [u8] = []) -> List<u8> { concat([[2], id.be_bytes(), payload]) }

pub fn echo_to(frame: [u8]) -> List<u8> { echo(id_of(frame)) }

pub fn reply_to(frame: [u8], payload: [u8] = []) -> List<u8> { reply(id_of(frame), payload) }

fn id_of(frame: [u8]) -> u16 { frame.be16(1) else panic("every frame has an id") }
