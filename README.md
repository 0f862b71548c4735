# readings

A Stet package for computing with readings such as "<0.5" and ">2,000".
