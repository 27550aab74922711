
115915938 16964 27 2 5669
