England
  Cornwall = Kernow
    Wheal Kitty
USA
  Illinois
    Springfield
  Missouri
    Springfield
  New York
    New York
