# streaks
Tracks current and longest streaks over numbered periods, with quotas, rest periods, earned skips and a short allowance for activity that's reported late.
