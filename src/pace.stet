// How fast rounds may be started.
