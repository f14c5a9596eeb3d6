.row-buttons { display: inline-flex; flex: none; margin-inline-start: auto; }
