# Polling Place Resources

Shares poll workers, check-in desks and voting booths among precincts by their worst expected wait.
