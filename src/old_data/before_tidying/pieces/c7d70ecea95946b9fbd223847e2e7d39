an EV