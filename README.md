# What the Player Knows

An HTTP service that follows a horror game's branching scenes, to catch lines that mention something
the player may never have learned. It keeps its data in Postgres.
