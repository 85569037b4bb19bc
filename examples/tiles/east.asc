ncols 50
nrows 60
xllcorner 401250
yllcorner 5100000
cellsize 25
NODATA_value -9999
1023 1028 1031 1036 1043 1050 1055 1056 1053 1042 1030 1015 998 983 971 961 961 975 990 1000 1005 1016 1021 1007 1001 1001 1000 991 979 993 997 1009 1020 1016 1013 1020 1021 1011 999 987 988 1000 1014 1026 1034 1042 1050 1062 1064 1058
1007 1012 1017 1019 1023 1030 1037 1043 1041 1031 1019 1004 989 975 962 955 962 976 994 1011 1022 1033 1034 1025 1021 1018 1015 1004 990 1001 1010 1019 1033 1031 1030 1035 1034 1024 1012 998 985 991 1004 1011 1019 1029 1045 1052 1048 1043
989 993 998 1001 1005 1012 1019 1028 1028 1017 1002 990 980 968 956 956 962 976 994 1014 1034 1048 1050 1042 1039 1035 1031 1018 1000 1006 1023 1034 1047 1046 1044 1049 1048 1032 1016 1004 989 982 993 997 1007 1024 1038 1037 1032 1028
994 986 981 985 989 996 1004 1012 1014 1006 991 978 969 961 953 959 971 977 993 1014 1036 1056 1064 1061 1055 1051 1044 1028 1009 1012 1034 1049 1060 1061 1056 1057 1047 1029 1013 1002 998 991 986 986 1000 1018 1026 1023 1018 1013
1011 1004 995 981 976 983 991 998 1001 997 984 971 962 957 954 963 979 994 1001 1017 1037 1058 1073 1077 1071 1066 1057 1037 1020 1022 1039 1059 1074 1074 1068 1061 1046 1029 1014 1011 1010 1003 995 991 992 1006 1010 1008 1003 998
1029 1021 1009 994 981 970 978 984 988 987 977 965 958 960 964 967 980 998 1014 1026 1042 1060 1078 1088 1087 1078 1064 1047 1034 1035 1050 1068 1084 1087 1081 1066 1050 1032 1019 1020 1022 1019 1011 1002 993 996 997 996 997 992
1048 1038 1023 1008 992 977 967 972 976 977 969 959 961 969 978 982 986 994 1013 1029 1044 1061 1078 1094 1098 1086 1071 1058 1050 1050 1064 1079 1095 1096 1085 1066 1050 1035 1028 1028 1032 1032 1022 1013 1004 1000 1006 1008 1006 1002
1068 1056 1039 1021 1005 987 974 966 966 968 963 959 969 981 991 999 1003 1007 1011 1028 1045 1063 1081 1100 1104 1092 1079 1072 1066 1068 1080 1091 1106 1103 1089 1071 1054 1040 1037 1039 1042 1044 1034 1024 1012 1008 1018 1023 1020 1017
1089 1076 1058 1038 1019 997 983 972 963 959 958 960 973 987 1002 1012 1019 1022 1023 1032 1050 1069 1089 1108 1110 1098 1094 1088 1083 1085 1096 1104 1113 1110 1095 1079 1063 1051 1049 1051 1053 1056 1048 1035 1021 1015 1029 1038 1037 1029
1101 1094 1077 1056 1032 1008 992 980 967 960 954 961 974 991 1004 1015 1026 1035 1037 1047 1061 1080 1101 1119 1120 1112 1111 1105 1100 1103 1113 1121 1125 1113 1099 1086 1072 1064 1063 1063 1066 1069 1061 1045 1030 1028 1038 1053 1049 1044
1085 1093 1090 1074 1049 1027 1007 990 976 964 955 961 976 988 1000 1011 1028 1041 1053 1064 1075 1094 1115 1133 1133 1129 1126 1123 1119 1122 1133 1138 1135 1120 1106 1093 1083 1077 1078 1079 1080 1082 1071 1054 1045 1044 1053 1067 1065 1061
1061 1073 1081 1077 1065 1047 1023 1001 982 964 955 962 975 983 993 1008 1029 1051 1069 1081 1093 1109 1128 1141 1147 1143 1145 1142 1138 1140 1150 1154 1145 1130 1116 1104 1098 1094 1094 1094 1095 1094 1081 1067 1062 1061 1070 1082 1083 1080
1037 1050 1060 1061 1056 1048 1028 1004 981 963 954 961 969 976 992 1014 1038 1062 1080 1091 1103 1112 1124 1135 1143 1158 1161 1161 1156 1161 1170 1170 1158 1143 1132 1124 1118 1112 1112 1112 1112 1111 1094 1086 1082 1083 1087 1094 1100 1101
1015 1030 1041 1037 1033 1032 1021 1000 976 958 952 958 964 982 1003 1027 1050 1066 1076 1088 1095 1103 1119 1129 1146 1160 1172 1177 1177 1184 1193 1186 1171 1163 1153 1144 1137 1131 1130 1129 1131 1124 1117 1108 1103 1103 1104 1109 1115 1121
1001 1016 1019 1012 1007 1007 1000 988 967 952 950 961 979 1000 1020 1039 1051 1057 1068 1077 1085 1102 1115 1130 1145 1159 1171 1182 1196 1203 1208 1199 1192 1186 1177 1165 1157 1151 1149 1148 1149 1145 1139 1131 1125 1123 1124 1130 1138 1145
992 999 998 990 982 980 975 971 958 948 956 972 989 1008 1029 1035 1038 1047 1056 1065 1082 1094 1114 1129 1142 1156 1167 1181 1198 1214 1224 1222 1214 1208 1199 1188 1181 1173 1172 1171 1172 1166 1159 1150 1145 1144 1147 1153 1162 1170
982 982 978 969 962 960 957 954 949 949 959 971 984 1003 1014 1015 1024 1034 1043 1060 1075 1094 1113 1128 1141 1156 1171 1188 1207 1224 1239 1243 1234 1225 1217 1207 1200 1194 1195 1195 1191 1186 1180 1174 1169 1167 1169 1174 1183 1191
970 967 961 953 948 947 947 947 949 951 954 963 976 989 991 997 1008 1017 1036 1052 1073 1095 1114 1132 1147 1164 1180 1196 1214 1231 1245 1249 1244 1238 1232 1225 1219 1214 1215 1216 1210 1208 1203 1197 1193 1189 1192 1193 1196 1201
957 952 949 944 944 945 950 955 961 959 955 956 966 969 974 982 993 1009 1032 1056 1079 1103 1123 1141 1156 1172 1188 1202 1219 1236 1242 1236 1231 1235 1237 1237 1235 1229 1224 1221 1220 1215 1205 1198 1190 1186 1183 1182 1182 1182
948 944 941 941 945 953 964 972 974 971 965 956 955 966 980 994 1010 1031 1046 1069 1092 1114 1133 1149 1164 1179 1194 1208 1224 1231 1231 1222 1214 1217 1223 1229 1231 1222 1207 1201 1200 1194 1183 1175 1167 1163 1161 1161 1162 1169
944 942 940 944 953 969 984 992 988 982 972 968 959 970 990 1009 1031 1055 1071 1085 1101 1119 1136 1153 1168 1183 1197 1210 1220 1224 1218 1207 1199 1200 1205 1211 1214 1203 1190 1181 1173 1169 1157 1148 1145 1144 1143 1143 1151 1161
945 945 948 954 968 988 1004 1008 1000 987 982 979 965 967 987 1010 1034 1059 1082 1098 1112 1120 1135 1149 1165 1181 1194 1207 1210 1209 1202 1193 1185 1183 1187 1190 1194 1185 1173 1161 1151 1144 1134 1127 1125 1126 1128 1134 1145 1157
953 955 958 969 984 1006 1022 1021 1009 995 993 977 980 980 981 1003 1026 1049 1072 1089 1099 1111 1125 1139 1155 1170 1186 1194 1197 1193 1186 1178 1169 1166 1167 1168 1172 1166 1152 1140 1128 1120 1113 1108 1105 1108 1121 1131 1144 1157
968 968 975 987 1004 1025 1038 1031 1014 1011 997 992 998 996 994 1003 1023 1046 1066 1081 1094 1106 1121 1134 1150 1165 1174 1180 1178 1174 1168 1159 1149 1144 1143 1145 1147 1147 1134 1120 1107 1099 1093 1087 1085 1095 1111 1124 1138 1152
982 987 995 1008 1024 1043 1048 1033 1028 1021 1011 1008 1016 1015 1019 1022 1030 1048 1065 1080 1093 1105 1120 1133 1149 1161 1167 1163 1158 1153 1147 1137 1125 1117 1116 1118 1120 1124 1114 1100 1088 1079 1071 1065 1067 1085 1103 1119 1133 1148
997 1005 1015 1028 1044 1059 1053 1041 1040 1030 1024 1025 1036 1037 1043 1044 1050 1058 1067 1081 1095 1108 1122 1134 1146 1153 1149 1143 1135 1129 1123 1116 1106 1094 1089 1090 1096 1101 1095 1082 1071 1059 1051 1045 1058 1078 1099 1116 1133 1149
1007 1019 1030 1045 1060 1070 1058 1055 1045 1042 1039 1043 1055 1056 1063 1064 1069 1074 1081 1093 1105 1116 1127 1139 1148 1151 1141 1129 1115 1106 1099 1094 1087 1078 1066 1065 1075 1079 1077 1066 1054 1042 1031 1027 1049 1069 1090 1110 1127 1147
1009 1020 1035 1048 1067 1075 1073 1067 1059 1057 1057 1062 1074 1073 1079 1081 1087 1092 1099 1110 1121 1132 1144 1153 1155 1146 1136 1124 1108 1092 1081 1076 1069 1061 1052 1046 1051 1057 1058 1050 1039 1025 1013 1019 1042 1062 1086 1108 1126 1149
999 1013 1027 1043 1061 1075 1083 1075 1075 1074 1075 1082 1091 1090 1096 1098 1104 1110 1117 1127 1137 1146 1157 1161 1155 1143 1131 1120 1107 1091 1077 1065 1055 1046 1037 1030 1032 1035 1039 1034 1022 1008 998 1014 1037 1059 1081 1103 1123 1146
988 1002 1016 1033 1051 1067 1082 1090 1092 1092 1092 1100 1109 1107 1115 1122 1123 1127 1134 1143 1153 1162 1165 1160 1150 1137 1125 1115 1105 1092 1079 1066 1052 1037 1024 1017 1016 1017 1018 1016 1005 992 989 1008 1030 1053 1075 1096 1117 1139
978 993 1007 1023 1041 1060 1079 1100 1107 1107 1109 1117 1127 1124 1129 1135 1137 1142 1146 1151 1157 1161 1162 1155 1145 1134 1122 1111 1101 1091 1079 1067 1053 1039 1025 1012 1000 998 998 997 989 977 985 1004 1026 1048 1070 1093 1114 1136
977 983 999 1015 1033 1055 1078 1103 1119 1121 1124 1131 1139 1135 1133 1134 1137 1138 1138 1139 1144 1151 1153 1149 1141 1131 1120 1109 1100 1091 1080 1069 1058 1046 1032 1020 1008 997 985 977 972 967 981 1002 1022 1041 1060 1081 1102 1122
995 996 997 1009 1030 1057 1085 1111 1131 1136 1137 1139 1134 1125 1123 1120 1120 1121 1120 -9999 -9999 1136 1141 1143 1139 1130 1121 1113 1105 1096 1086 1077 1066 1055 1041 1029 1019 1008 995 981 965 961 973 990 1008 1024 1041 1062 1083 1104
1019 1017 1017 1025 1040 1062 1091 1115 1138 1150 1143 1131 1120 1112 1108 1105 1104 1104 -9999 -9999 -9999 -9999 1125 1129 1130 1128 1124 1118 1111 1102 1094 1085 1074 1063 1050 1038 1027 1016 1001 983 965 954 962 977 992 1008 1026 1047 1071 1093
1046 1044 1043 1052 1067 1084 1105 1123 1143 1146 1131 1117 1107 1100 1094 -9999 -9999 -9999 -9999 -9999 -9999 -9999 -9999 -9999 -9999 -9999 1117 1118 1113 1102 1094 1087 1078 1066 1051 1039 1027 1015 1000 984 966 950 950 964 979 997 1014 1035 1057 1080
1077 1077 1076 1085 1100 1112 1128 1142 1155 1143 1124 -9999 -9999 -9999 -9999 -9999 -9999 -9999 -9999 -9999 -9999 -9999 -9999 -9999 -9999 -9999 -9999 1103 1098 1089 1081 1073 1064 1058 1048 1037 1026 1012 998 982 964 948 942 954 968 984 1001 1021 1043 1064
1091 1101 1110 1119 1131 1138 1151 1162 1159 1141 -9999 -9999 -9999 -9999 -9999 -9999 -9999 -9999 -9999 -9999 -9999 -9999 -9999 -9999 -9999 -9999 -9999 1089 1084 1074 1064 1056 1048 1040 1035 1031 1023 1009 994 980 965 948 937 944 959 977 995 1012 1029 1047
1080 1092 1104 1117 1130 1138 1149 1161 1156 1140 -9999 -9999 -9999 -9999 -9999 -9999 -9999 -9999 -9999 -9999 -9999 -9999 -9999 -9999 -9999 -9999 1071 1070 1066 1057 1048 1041 1033 1024 1018 1012 1009 1003 994 978 965 948 934 940 953 967 982 997 1012 1027
1066 1078 1090 1103 1113 1124 1136 1148 1151 -9999 -9999 -9999 -9999 -9999 -9999 -9999 -9999 -9999 -9999 -9999 -9999 -9999 -9999 -9999 -9999 1051 1053 1053 1051 1042 1034 1029 1019 1008 1000 994 987 985 981 972 959 947 932 932 943 955 970 987 1004 1021
1052 1063 1073 1085 1098 1111 1125 1136 1134 1123 -9999 -9999 -9999 -9999 -9999 -9999 -9999 -9999 -9999 -9999 -9999 -9999 -9999 -9999 1030 1035 1039 1043 1038 1029 1021 1014 1005 994 984 977 969 968 964 954 942 933 923 924 938 954 973 991 1008 1024
1040 1050 1060 1074 1092 1111 1126 1124 1115 1105 1095 -9999 -9999 -9999 -9999 -9999 -9999 -9999 -9999 -9999 -9999 -9999 -9999 1007 1012 1019 1026 1029 1026 1019 1009 998 989 980 970 962 955 954 949 938 924 913 911 926 944 961 980 997 1013 1027
1031 1046 1062 1081 1100 1116 1119 1108 1098 1088 1078 1076 -9999 -9999 -9999 -9999 -9999 -9999 -9999 -9999 -9999 -9999 985 987 995 1003 1011 1018 1020 1015 1005 992 980 967 954 948 942 938 934 924 910 900 915 933 951 969 986 1001 1016 1031
1038 1054 1071 1090 1107 1111 1102 1093 1084 1073 1062 1058 1062 1063 1064 1057 -9999 -9999 -9999 -9999 -9999 990 980 975 981 989 997 1006 1013 1009 1000 988 975 962 949 939 929 923 919 912 898 908 920 936 956 974 991 1006 1020 1032
1048 1064 1081 1097 1107 1099 1089 1081 1071 1058 1048 1044 1048 1048 1050 1047 1038 1026 1018 1009 997 986 976 967 968 977 985 994 1003 1003 995 984 975 963 950 937 928 917 906 896 901 912 923 939 956 976 988 1001 1012 1021
1055 1073 1092 1105 1107 1095 1080 1069 1058 1046 1037 1033 1034 1033 1033 1034 1033 1023 1011 1002 993 984 974 961 957 965 972 982 990 993 988 981 972 958 944 933 921 914 904 892 897 907 917 933 951 967 977 988 1000 1009
1059 1076 1094 1109 1106 1093 1079 1063 1048 1036 1028 1023 1018 1018 1016 1017 1020 1019 1012 999 984 973 964 954 946 951 961 973 981 986 977 966 958 947 935 924 915 905 892 886 896 907 916 929 944 957 969 983 998 1010
1068 1080 1096 1108 1107 1093 1078 1064 1048 1033 1019 1011 1004 1003 1000 1000 1004 1007 1009 998 982 967 952 939 935 946 957 968 976 976 969 959 946 933 924 916 907 902 889 888 896 905 914 928 944 959 972 988 1002 1015
1080 1092 1104 1114 1109 1095 1081 1066 1051 1035 1018 1003 991 987 985 984 986 990 993 987 977 964 949 937 933 939 949 959 968 968 961 950 939 929 917 906 898 891 883 889 901 910 919 933 949 962 975 987 999 1012
1090 1103 1114 1123 1112 1101 1086 1070 1056 1040 1022 1006 988 973 970 969 969 972 975 973 965 956 946 937 930 934 945 955 965 967 957 945 933 923 913 902 891 883 883 896 909 918 926 939 953 965 978 990 998 1010
1099 1111 1119 1123 1115 1105 1091 1076 1063 1048 1032 1014 994 977 960 955 955 957 959 962 962 950 937 928 921 933 943 953 963 964 953 940 929 919 907 898 889 879 886 898 909 920 929 942 956 967 977 986 995 1003
1098 1112 1117 1116 1113 1107 1097 1085 1070 1055 1039 1022 1001 984 965 950 942 944 945 947 949 944 935 922 919 927 937 946 955 958 951 938 925 914 903 892 884 878 887 899 911 924 935 943 956 966 976 982 989 994
1094 1107 1108 1107 1108 1107 1102 1089 1072 1055 1041 1023 1005 988 972 957 943 932 931 932 935 936 930 917 912 919 929 940 951 955 947 933 920 908 897 885 873 875 889 902 916 926 937 946 958 965 971 977 984 990
1089 1095 1095 1094 1096 1105 1103 1089 1072 1057 1043 1028 1010 993 979 965 950 937 925 917 920 922 915 905 904 917 929 941 950 952 945 931 916 902 890 878 868 873 888 901 913 925 938 949 953 958 965 972 981 984
1084 1084 1081 1081 1086 1096 1094 1085 1074 1061 1049 1033 1017 1002 989 975 959 944 932 923 916 909 906 900 901 911 922 933 941 945 941 929 915 898 885 872 862 871 884 898 912 927 939 945 945 950 959 968 976 978
1072 1069 1069 1068 1078 1086 1084 1079 1070 1064 1052 1038 1025 1011 999 984 968 953 942 931 924 918 910 897 896 904 913 921 927 934 937 926 912 895 880 870 860 871 885 898 912 927 937 936 939 946 956 965 972 967
1057 1054 1055 1059 1069 1075 1070 1065 1063 1061 1052 1044 1033 1021 1007 992 978 966 955 941 933 922 908 895 893 898 903 910 917 928 932 922 907 889 874 864 859 870 885 897 910 921 926 928 934 942 953 963 964 957
1044 1041 1045 1055 1064 1061 1055 1052 1052 1052 1050 1045 1039 1029 1016 1001 989 978 961 946 933 920 905 892 888 889 894 899 913 920 921 918 903 887 871 858 856 870 885 898 909 915 915 920 929 938 949 962 959 947
1031 1030 1042 1053 1056 1049 1040 1037 1040 1042 1042 1041 1039 1032 1023 1009 997 981 961 942 928 915 900 891 881 880 884 893 906 910 909 907 902 888 872 858 859 873 886 899 906 907 904 913 924 936 948 959 956 940
1016 1025 1040 1050 1049 1038 1027 1025 1028 1031 1032 1031 1030 1032 1028 1014 998 980 959 941 928 918 909 897 887 878 878 888 899 905 902 900 898 889 875 860 860 873 885 896 899 897 897 908 922 934 946 954 950 936
1011 1025 1038 1043 1035 1023 1015 1014 1017 1019 1020 1019 1019 1026 1028 1014 995 978 960 945 933 925 916 904 893 882 877 885 894 899 895 893 893 889 876 861 856 868 878 887 891 887 893 905 917 928 941 945 944 934
