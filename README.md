# Front Page Slot Desk

A TCP console where news editors pin stories, preview the front page at future times, and run breaking news that can be cleanly lifted.
