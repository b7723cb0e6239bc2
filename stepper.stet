// Turns a developer's steps into temporary breakpoints and resume orders for a debugger's host.
