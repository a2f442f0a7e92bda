^ú:Þl¢ûX“fpXCJƒÜî¼•%7^rJêdODp!
â