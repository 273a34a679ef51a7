// Whether a trunk group is in service.
must not panic

pub type Health { pub readonly is_blocked: Bool = false }

pub fn Health.new() -> Health { Health {} }

pub fn Health.after_block(self) -> Health { Health { ..self, is_blocked: true } }

pub fn Health.after_unblock(self) -> Health { Health { ..self, is_blocked: false } }
