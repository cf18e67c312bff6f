# files: legacy/duty_roster
