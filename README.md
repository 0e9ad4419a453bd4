# takeover

Shows when it pays for a fast core to take over a task that a slow one has started.
