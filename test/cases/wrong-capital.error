shelters: the road "Lane" ends at "school", which isn't listed
