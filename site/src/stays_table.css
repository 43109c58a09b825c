.stay-name { overflow-wrap: anywhere }
