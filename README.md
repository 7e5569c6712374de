# What Is the Vacuum Thinking

A deduction game for the terminal. So far it shows a furnished room.
