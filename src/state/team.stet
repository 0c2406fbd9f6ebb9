// The assistants, and their hours on each date.
part of state

pub fn State.team(self) -> List<Assistant> { @assistants.all().values() }

pub fn State.find_assistant(self, name: Str) -> Assistant? {
  @team().first_where(assistant => is_same_name(assistant.name, name))
}

pub fn State.add_assistant(edit self, name: Name) -> Assistant {
  if @assistants.size() >= max_assistants {
    fail because("A team has at most {max_assistants} assistants.")
  }

  @assistants_added += 1
  assistant = Assistant { id: AssistantId(@assistants_added), name }
  @assistants.insert(assistant.id, assistant)
  assistant
}

pub fn State.assistant(self, name: Str) -> Assistant {
  @find_assistant(name) else fail because("Nobody on the team is called {name}.")
}

pub fn State.assistant_with(self, code: CodeHash) -> Assistant? {
  claim if result is some(assistant) { assistant.code == code }

  @team().first_where(assistant => assistant.code == code)
}

pub fn State.update_assistant(edit self, assistant: Assistant) {
  @assistants.put(assistant.id, assistant)
}

pub fn State.remove_assistant(edit self, id: AssistantId) {
  @assistants.remove(id)
  for key in @special_hours.all().under(id).keys() { @special_hours.remove(key) }
}

// With none, the assistant goes back to their usual hours on that date.
pub fn State.set_special_hours(edit self, id: AssistantId, date: time.Date, hours: Hours?) {
  @special_hours.remove((id, date))
  if hours is some(given) {
    if @special_hours.size() >= max_special_hours {
      fail because("Too many dates have special hours.")
    }

    @special_hours.insert((id, date), SpecialHours { hours: given })
  }
}

pub fn State.hours_on(self, assistant: Assistant, date: time.Date) -> Hours {
  @special_hours.get((assistant.id, date))?.hours else assistant.usual_hours[team.weekday_of(date)]
}

pub fn State.crew(self, date: time.Date) -> List<Worker> {
  // It's the whole team, each with their present terms and their hours on that date.
  claim result.size == @assistants.entries().size
  claim every i, worker in result {
    assistant = @assistants.entries()[i].1
    hours = match @special_hours.row((assistant.id, date)) {
      some(special) => special.hours
      none => assistant.usual_hours[date.weekday() - 1]
    }

    worker.id == assistant.id and worker.terms == assistant.terms and worker.hours == hours
  }

  @team().map(assistant => @worker(assistant, date))
}

pub fn State.worker(self, assistant: Assistant, date: time.Date) -> Worker {
  Worker {
    id: assistant.id,
    name: assistant.name,
    terms: assistant.terms,
    hours: @hours_on(assistant, date),
  }
}
