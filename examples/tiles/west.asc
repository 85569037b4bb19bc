ncols 50
nrows 60
xllcorner 400000
yllcorner 5100000
cellsize 25
NODATA_value -9999
991 1003 1014 1025 1037 1050 1060 1059 1047 1033 1021 1012 1011 1016 1015 998 979 965 973 992 1008 1025 1042 1056 1070 1084 1105 1126 1147 1168 1174 1166 1153 1139 1132 1137 1143 1147 1136 1113 1094 1076 1060 1044 1029 1017 1018 1019 1020 1020
981 992 1005 1018 1033 1045 1050 1042 1031 1019 1006 995 994 1000 1002 990 972 961 982 1005 1028 1046 1062 1076 1090 1106 1122 1139 1155 1160 1154 1142 1127 1113 1109 1114 1121 1129 1131 1123 1105 1088 1071 1055 1039 1026 1015 1003 1003 1003
968 984 1002 1020 1035 1044 1037 1026 1015 1004 992 981 978 986 988 979 963 970 992 1016 1040 1060 1079 1095 1110 1126 1140 1144 1149 1143 1130 1117 1102 1086 1083 1090 1098 1106 1121 1129 1116 1100 1083 1066 1052 1040 1029 1015 1003 991
969 986 1005 1023 1035 1033 1025 1014 1002 991 979 969 963 969 970 961 954 975 997 1019 1041 1061 1079 1101 1122 1139 1142 1132 1131 1127 1109 1092 1077 1062 1059 1065 1077 1095 1112 1127 1129 1113 1097 1080 1067 1056 1043 1029 1016 1005
974 990 1006 1021 1024 1019 1010 1001 991 981 969 956 948 952 951 944 952 971 992 1012 1033 1055 1078 1103 1129 1141 1125 1109 1110 1108 1089 1069 1054 1040 1037 1046 1067 1086 1103 1121 1132 1130 1114 1097 1082 1070 1057 1044 1031 1022
976 992 1007 1014 1010 1002 993 986 980 970 957 945 937 940 945 954 958 965 986 1010 1035 1058 1085 1110 1127 1123 1104 1089 1088 1085 1069 1046 1032 1019 1019 1038 1061 1081 1098 1114 1129 1140 1130 1112 1096 1085 1074 1061 1049 1040
974 989 1002 1004 996 989 980 971 964 954 945 935 932 945 962 978 985 991 1004 1020 1041 1068 1097 1117 1119 1105 1085 1068 1067 1064 1047 1026 1010 999 1018 1039 1061 1082 1101 1115 1127 1137 1142 1130 1116 1105 1093 1079 1069 1058
966 980 992 993 983 973 964 957 951 942 934 928 936 952 973 995 1011 1019 1029 1042 1059 1078 1105 1115 1101 1083 1063 1044 1042 1045 1028 1008 992 997 1021 1043 1065 1084 1102 1117 1128 1138 1146 1140 1137 1126 1116 1103 1091 1078
955 966 976 978 971 961 952 943 939 933 927 933 945 962 982 1005 1026 1033 1041 1058 1080 1100 1116 1103 1078 1061 1041 1021 1018 1022 1007 988 975 1001 1026 1049 1070 1087 1101 1114 1128 1133 1132 1129 1124 1119 1118 1116 1107 1099
944 953 962 965 958 951 944 938 933 927 930 940 955 972 993 1009 1012 1010 1024 1046 1071 1097 1110 1095 1069 1041 1018 1000 995 999 985 968 978 1003 1029 1053 1074 1090 1102 1113 1116 1118 1118 1112 1103 1095 1091 1093 1094 1100
934 943 949 950 946 940 935 931 927 928 935 950 968 984 995 991 982 991 1008 1031 1057 1083 1096 1086 1064 1036 1008 980 973 978 964 956 981 1006 1031 1055 1074 1090 1103 1107 1109 1107 1100 1093 1083 1073 1066 1064 1068 1074
927 931 935 938 936 931 926 925 924 928 941 959 977 984 978 966 964 979 998 1021 1047 1067 1072 1063 1049 1026 999 972 955 953 946 962 985 1007 1032 1055 1075 1090 1097 1101 1101 1095 1087 1078 1066 1055 1045 1039 1042 1051
923 924 927 929 929 925 922 923 926 934 950 967 974 965 952 947 960 978 998 1021 1041 1049 1042 1033 1020 1002 983 958 939 935 946 968 989 1008 1030 1053 1073 1089 1095 1096 1086 1079 1072 1061 1051 1041 1031 1021 1019 1027
923 921 922 924 925 923 922 925 933 944 957 963 956 942 932 944 963 983 1003 1022 1028 1021 1011 998 988 974 956 940 928 934 955 974 994 1014 1034 1052 1072 1087 1098 1089 1076 1065 1055 1045 1035 1025 1014 1004 999 1005
929 924 921 921 922 923 924 929 939 950 954 948 936 927 935 951 972 990 1003 1009 1004 992 980 970 958 948 937 926 927 943 963 983 1000 1021 1041 1057 1071 1087 1091 1087 1072 1057 1045 1032 1019 1007 999 990 984 988
936 928 922 921 921 923 928 933 940 945 941 932 924 930 944 961 979 987 983 981 977 965 952 946 938 931 926 930 940 955 974 994 1012 1030 1047 1057 1071 1082 1083 1076 1065 1051 1036 1019 1005 995 985 976 970 977
940 930 923 920 921 923 928 933 934 934 929 923 925 937 952 967 971 965 955 954 954 947 940 932 927 923 929 941 955 971 988 1005 1022 1034 1042 1051 1058 1067 1072 1064 1051 1038 1026 1009 995 983 973 963 961 973
937 928 921 921 923 923 927 930 928 926 923 923 932 944 954 958 952 941 935 937 939 935 931 928 925 929 940 954 967 981 994 1010 1019 1027 1030 1032 1036 1047 1054 1052 1039 1024 1012 999 984 972 960 954 957 967
929 924 920 921 924 922 924 926 925 923 922 926 936 946 948 944 934 925 922 925 926 924 924 924 930 936 946 957 966 974 986 999 1009 1010 1009 1011 1016 1025 1036 1036 1027 1011 996 983 972 961 952 948 954 958
922 919 918 920 922 920 919 922 922 923 924 929 939 944 939 932 923 917 916 918 918 919 920 925 930 934 940 947 953 960 970 982 993 996 992 992 996 1007 1018 1022 1015 999 982 969 961 952 946 947 950 950
922 919 919 920 922 920 919 921 921 922 926 933 938 937 929 921 915 913 914 917 918 920 921 924 927 930 932 937 941 946 955 967 978 982 979 978 980 991 1004 1011 1003 990 973 959 952 945 943 945 946 946
930 924 922 921 923 922 921 920 918 919 925 931 935 930 921 912 908 911 918 924 924 924 923 923 925 926 927 929 933 938 945 955 965 968 967 965 968 979 991 998 994 982 967 954 946 943 944 944 944 944
934 926 923 922 922 922 920 918 917 919 924 929 929 925 917 908 908 914 923 929 931 929 925 923 923 924 923 924 926 932 937 946 955 957 955 956 959 970 980 985 981 970 960 950 943 942 945 947 949 950
936 928 927 925 924 922 920 917 916 918 923 924 922 919 913 912 914 921 929 935 936 932 926 924 925 924 923 921 922 928 931 939 947 949 948 946 951 961 971 973 966 957 950 944 940 943 948 954 960 964
938 935 933 928 924 921 919 917 916 915 917 918 914 911 916 918 922 930 939 942 940 933 927 927 928 927 925 921 922 927 930 935 942 944 943 942 943 952 959 960 954 948 943 939 941 948 956 965 973 978
948 945 938 927 920 918 917 917 916 914 914 913 908 914 920 925 933 942 948 948 943 936 931 932 934 933 928 923 921 925 929 933 936 938 939 939 940 943 946 947 945 942 939 940 946 956 967 975 984 991
959 954 943 930 921 919 918 917 917 914 912 908 907 916 923 931 943 953 955 952 947 942 936 938 942 940 932 924 920 922 926 929 932 933 936 940 939 938 938 938 938 939 939 943 950 960 969 979 990 998
970 962 948 934 924 921 918 917 916 912 908 908 914 920 930 942 955 961 961 958 952 945 942 947 951 948 938 928 922 922 924 927 929 932 935 939 939 937 936 937 938 938 939 943 948 956 963 972 982 995
980 969 954 938 928 922 918 916 916 910 909 919 925 932 943 957 968 969 966 962 956 951 952 961 964 957 944 933 928 927 927 929 930 933 936 937 939 941 943 945 948 948 944 942 944 950 955 961 970 983
982 975 959 943 931 922 917 914 911 909 921 930 938 947 960 974 979 977 972 967 966 963 967 975 976 965 951 938 932 931 932 934 935 936 936 936 942 950 955 960 963 961 957 954 953 954 953 951 958 970
976 972 960 944 930 920 914 906 904 919 929 940 953 964 976 984 987 983 977 978 979 977 983 990 988 974 957 941 933 933 938 943 945 943 941 938 944 959 970 979 983 979 976 972 971 972 969 962 961 962
962 964 955 939 925 915 906 895 913 923 935 949 963 978 989 994 995 990 989 990 991 992 997 1002 1000 984 965 948 937 937 946 955 960 957 952 949 953 966 981 996 1002 1002 997 994 994 994 990 986 980 977
946 949 946 933 918 908 891 902 913 924 937 952 971 988 999 1004 1003 1002 1002 1003 1006 1010 1014 1014 1007 993 977 961 949 943 952 966 974 976 971 969 972 979 992 1008 1019 1023 1020 1017 1017 1018 1015 1010 1004 999
930 934 935 926 912 897 892 909 918 924 936 955 975 995 1009 1013 1015 1016 1016 1018 1022 1027 1031 1028 1018 1005 991 975 962 954 958 975 990 996 995 995 998 1004 1013 1025 1037 1046 1046 1045 1044 1043 1042 1038 1033 1026
915 920 923 917 904 883 899 916 926 932 940 958 979 1002 1017 1024 1028 1030 1031 1032 1036 1042 1046 1041 1033 1022 1008 993 980 974 973 982 1001 1014 1021 1023 1028 1034 1041 1052 1063 1072 1074 1074 1073 1072 1071 1066 1060 1051
901 905 910 908 890 884 905 920 935 945 952 965 987 1009 1026 1034 1039 1042 1043 1045 1049 1056 1060 1057 1048 1039 1027 1013 1001 995 994 999 1009 1029 1043 1052 1058 1063 1070 1079 1091 1092 1092 1092 1086 1082 1082 1080 1078 1075
906 890 898 897 879 892 914 928 945 960 970 983 996 1013 1023 1027 1034 1043 1052 1060 1064 1069 1076 1073 1066 1058 1046 1033 1020 1014 1016 1021 1031 1042 1060 1076 1083 1085 1082 1085 1084 1081 1080 1075 1064 1056 1056 1058 1063 1078
913 896 882 885 877 902 922 938 956 971 982 989 997 1002 1007 1013 1023 1034 1046 1059 1070 1079 1084 1086 1082 1076 1066 1054 1043 1037 1040 1045 1054 1065 1077 1087 1086 1076 1066 1062 1060 1055 1053 1047 1034 1028 1029 1036 1051 1067
921 903 888 871 884 909 926 944 960 970 978 981 984 984 989 999 1010 1023 1038 1053 1065 1075 1085 1088 1089 1090 1084 1074 1066 1060 1063 1069 1075 1080 1084 1076 1063 1050 1038 1034 1031 1026 1021 1015 1006 1003 1011 1024 1037 1051
928 911 894 873 882 907 926 944 955 958 960 962 964 967 975 987 999 1014 1030 1045 1060 1073 1081 1082 1087 1092 1094 1091 1084 1080 1078 1081 1077 1072 1061 1049 1035 1021 1010 1006 1003 999 993 987 982 989 1003 1014 1024 1037
930 917 897 871 874 900 923 940 942 940 941 942 943 952 964 977 991 1006 1026 1044 1056 1066 1067 1070 1075 1081 1084 1082 1078 1073 1069 1062 1055 1046 1033 1020 1005 992 983 979 977 974 969 963 970 983 994 1004 1015 1028
923 915 891 870 868 894 916 925 924 921 923 924 930 942 958 973 990 1008 1027 1044 1048 1050 1052 1055 1061 1067 1069 1066 1060 1053 1046 1036 1026 1017 1005 991 976 963 957 953 952 951 947 955 966 976 985 997 1008 1018
910 908 887 859 865 891 901 905 905 906 911 917 930 945 961 977 994 1012 1030 1038 1038 1034 1036 1040 1045 1051 1057 1053 1042 1033 1022 1010 1000 990 978 963 949 938 934 932 931 935 943 950 959 969 979 990 1007 1022
892 895 885 856 866 883 885 887 891 901 913 926 938 951 967 983 1000 1018 1031 1032 1024 1019 1019 1023 1028 1034 1040 1044 1033 1015 1001 989 978 966 953 937 926 918 921 927 934 939 943 948 957 967 982 999 1015 1031
874 878 878 853 854 865 870 878 890 908 923 937 951 963 975 990 1005 1021 1024 1019 1010 1002 1002 1004 1009 1016 1023 1029 1024 1005 985 972 960 947 930 915 910 923 935 943 949 954 958 963 968 978 990 1006 1022 1039
878 859 862 848 840 853 868 886 901 917 935 950 964 976 988 999 1006 1012 1012 1004 996 989 985 985 989 998 1006 1012 1015 997 975 956 943 929 912 903 919 933 944 954 963 970 973 977 984 994 1006 1016 1028 1043
888 867 843 836 838 860 880 900 915 928 946 964 979 990 998 999 997 997 996 988 980 972 967 968 974 985 992 995 998 987 966 944 926 914 896 910 927 941 950 962 974 982 987 992 1001 1011 1020 1029 1039 1053
902 879 853 827 842 868 893 913 929 942 959 976 987 995 996 989 982 980 977 970 963 955 949 953 964 976 974 975 979 971 953 933 913 896 903 919 935 949 959 971 981 990 996 1007 1018 1027 1035 1045 1054 1067
908 884 861 832 841 870 896 921 937 955 971 986 983 982 982 973 964 959 954 951 945 938 935 943 957 957 953 952 957 953 940 917 898 890 910 927 942 957 968 977 986 995 1006 1018 1030 1038 1047 1057 1066 1077
906 881 854 835 838 868 897 920 932 952 972 976 965 960 961 953 944 937 934 930 924 921 926 938 940 938 931 929 932 930 920 900 883 894 916 932 949 963 975 984 992 1001 1010 1021 1033 1043 1053 1065 1072 1082
903 875 847 822 840 870 896 912 926 946 965 961 945 939 940 933 924 915 912 908 903 911 925 927 922 913 906 903 906 905 899 884 874 897 918 936 951 965 978 988 997 1006 1013 1021 1029 1038 1047 1058 1070 1081
899 874 847 823 841 867 884 893 917 941 956 941 926 920 921 914 905 896 892 890 900 912 915 912 899 888 881 876 880 882 879 870 878 899 922 939 954 965 977 986 995 1002 1008 1015 1022 1030 1041 1053 1065 1079
886 868 844 821 839 858 867 884 912 938 936 918 905 901 902 896 887 879 874 889 898 900 897 891 879 866 857 853 856 859 861 860 881 896 917 936 949 961 970 978 987 994 1001 1010 1017 1027 1041 1052 1064 1078
862 855 837 818 830 842 859 886 916 931 916 897 881 883 883 874 867 862 878 885 885 878 873 869 857 845 837 845 847 854 862 866 874 890 909 928 942 952 960 969 978 988 996 1006 1016 1026 1039 1052 1065 1078
842 834 821 812 833 851 870 896 921 916 897 877 860 861 862 855 849 865 874 868 860 852 849 845 835 838 849 860 868 872 880 884 883 885 902 919 933 942 953 962 975 986 994 1006 1015 1026 1040 1054 1066 1072
843 817 800 822 846 866 885 907 919 902 877 858 843 841 842 843 845 860 857 845 835 831 830 827 840 853 863 875 886 896 902 904 900 897 899 912 927 941 953 964 977 990 999 1008 1019 1030 1043 1055 1067 1062
845 817 806 829 853 876 897 911 909 893 866 840 825 822 826 835 850 849 835 823 828 840 845 843 846 859 871 883 897 909 923 923 921 917 916 920 926 941 955 968 981 994 1005 1014 1024 1035 1046 1055 1057 1051
839 813 800 826 852 878 898 900 894 880 855 829 808 811 830 840 840 825 817 834 852 865 869 868 864 862 874 886 899 916 931 940 942 939 936 937 943 952 960 974 988 999 1010 1021 1031 1041 1046 1046 1041 1035
829 807 792 818 847 873 887 881 875 863 839 813 797 816 822 824 817 819 837 857 874 885 893 890 886 884 883 889 902 916 931 945 954 959 957 958 963 970 975 984 994 1003 1014 1025 1036 1041 1039 1031 1022 1018
819 798 786 813 841 864 870 857 854 846 823 798 805 807 806 811 813 830 850 870 887 905 911 913 912 910 908 905 903 915 930 945 963 975 979 980 982 987 992 999 1009 1014 1021 1032 1037 1037 1026 1016 1006 1002
