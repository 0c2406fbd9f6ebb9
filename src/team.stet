// The assistants.
import ./words { Name }

// An id is never used again, so a new assistant can't inherit anything from one of the same name.
pub type AssistantId = distinct Int

pub data Assistant { id: AssistantId, name: Name }
