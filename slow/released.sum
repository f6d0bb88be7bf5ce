45984cbd6beb05f7ef9b498ee7f5593ef5e3237412b940e6578d536c2ee94e33  -
