# switchscan
Lets someone operate any set of controls with one or two switches.
