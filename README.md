# linksnap

Makes browsable dated copies of a folder, which share the files that haven't changed.
