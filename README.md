# Shifts Around My Day

A TCP console where a disabled employer describes the day that they want, and gets the assistants'
shifts that it needs.
