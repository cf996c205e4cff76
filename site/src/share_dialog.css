.messages p { overflow-wrap: anywhere }
