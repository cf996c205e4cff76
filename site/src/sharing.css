.reports p { overflow-wrap: anywhere }
