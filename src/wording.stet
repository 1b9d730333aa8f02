// Names, as the person who reads them sees them.
